<?xml version="1.0" encoding="UTF-8"?>
<office:document xmlns:office="urn:oasis:names:tc:opendocument:xmlns:office:1.0"
  xmlns:table="urn:oasis:names:tc:opendocument:xmlns:table:1.0"
  xmlns:text="urn:oasis:names:tc:opendocument:xmlns:text:1.0"
  office:version="1.3" office:mimetype="application/vnd.oasis.opendocument.text">
 <office:body>
  <office:text>
   <text:h text:outline-level="1">Ausbildungsnachweis</text:h>
   <text:p>KW 44/2026</text:p>
   <table:table>
    <table:table-column table:number-columns-repeated="4"/>
    <table:table-row>
     <table:table-cell><text:p></text:p></table:table-cell>
     <table:table-cell><text:p>Ausgeführte Arbeiten</text:p></table:table-cell>
     <table:table-cell><text:p>Einzelstunden</text:p></table:table-cell>
     <table:table-cell><text:p>Gesamtstunden</text:p></table:table-cell>
    </table:table-row>
    <table:table-row>
     <table:table-cell><text:p>Mo</text:p></table:table-cell>
     <table:table-cell><text:p>Leisten gehobelt</text:p></table:table-cell>
     <table:table-cell><text:p>7</text:p></table:table-cell>
     <table:table-cell><text:p></text:p></table:table-cell>
    </table:table-row>
    <table:table-row>
     <table:table-cell><text:p></text:p></table:table-cell>
     <table:table-cell><text:p>Werkstatt gefegt</text:p></table:table-cell>
     <table:table-cell><text:p>1</text:p></table:table-cell>
     <table:table-cell><text:p>8</text:p></table:table-cell>
    </table:table-row>
    <table:table-row>
     <table:table-cell><text:p>Di</text:p></table:table-cell>
     <table:table-cell><text:p>Berufsschule</text:p></table:table-cell>
     <table:table-cell><text:p>6</text:p></table:table-cell>
     <table:table-cell><text:p>6</text:p></table:table-cell>
    </table:table-row>
    <table:table-row>
     <table:table-cell><text:p>Mi</text:p></table:table-cell>
     <table:table-cell><text:p>Schwalbenschwanzzinken für vier Schubkästen angerissen und ausgestemmt</text:p></table:table-cell>
     <table:table-cell><text:p>8</text:p></table:table-cell>
     <table:table-cell><text:p>8</text:p></table:table-cell>
    </table:table-row>
    <table:table-row>
     <table:table-cell><text:p>Do</text:p></table:table-cell>
     <table:table-cell><text:p>Haustürmontage beim Kunden</text:p></table:table-cell>
     <table:table-cell><text:p>8</text:p></table:table-cell>
     <table:table-cell><text:p>8</text:p></table:table-cell>
    </table:table-row>
    <table:table-row>
     <table:table-cell><text:p>Fr</text:p></table:table-cell>
     <table:table-cell><text:p>Urlaub</text:p></table:table-cell>
     <table:table-cell><text:p>6</text:p></table:table-cell>
     <table:table-cell><text:p>6</text:p></table:table-cell>
    </table:table-row>
   </table:table>
  </office:text>
 </office:body>
</office:document>
