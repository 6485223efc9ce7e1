<?xml version="1.0" encoding="UTF-8"?>
<office:document xmlns:office="urn:oasis:names:tc:opendocument:xmlns:office:1.0"
  xmlns:table="urn:oasis:names:tc:opendocument:xmlns:table:1.0"
  xmlns:text="urn:oasis:names:tc:opendocument:xmlns:text:1.0"
  office:version="1.3" office:mimetype="application/vnd.oasis.opendocument.text">
 <office:body>
  <office:text>
   <text:h text:outline-level="1">Ausbildungsnachweis</text:h>
   <text:p>Woche vom 05.10. bis 09.10.2026</text:p>
   <table:table>
    <table:table-column table:number-columns-repeated="3"/>
    <table:table-row>
     <table:table-cell><text:p>Tag</text:p></table:table-cell>
     <table:table-cell><text:p>Tätigkeit</text:p></table:table-cell>
     <table:table-cell><text:p>Stunden</text:p></table:table-cell>
    </table:table-row>
    <table:table-row>
     <table:table-cell><text:p>Montag</text:p></table:table-cell>
     <table:table-cell><text:p>Schwalbenschwanzzinken für vier Schubkästen angerissen und ausgestemmt</text:p></table:table-cell>
     <table:table-cell><text:p>8</text:p></table:table-cell>
    </table:table-row>
    <table:table-row>
     <table:table-cell><text:p>Dienstag</text:p></table:table-cell>
     <table:table-cell><text:p>Berufsschule: Holzverbindungen</text:p></table:table-cell>
     <table:table-cell><text:p>6</text:p></table:table-cell>
    </table:table-row>
    <table:table-row>
     <table:table-cell><text:p>Mittwoch</text:p></table:table-cell>
     <table:table-cell><text:p>Leisten gehobelt</text:p><text:p>Werkstatt gefegt</text:p></table:table-cell>
     <table:table-cell><text:p>6,5</text:p><text:p>1,5</text:p></table:table-cell>
    </table:table-row>
    <table:table-row>
     <table:table-cell><text:p>Donnerstag</text:p></table:table-cell>
     <table:table-cell><text:p>Zapfen lackiert</text:p></table:table-cell>
     <table:table-cell><text:p>8</text:p></table:table-cell>
    </table:table-row>
    <table:table-row>
     <table:table-cell><text:p>Freitag</text:p></table:table-cell>
     <table:table-cell><text:p>Haustürmontage beim Kunden</text:p></table:table-cell>
     <table:table-cell><text:p>6</text:p></table:table-cell>
    </table:table-row>
    <table:table-row>
     <table:table-cell><text:p></text:p></table:table-cell>
     <table:table-cell><text:p>Wochenstunden</text:p></table:table-cell>
     <table:table-cell><text:p>36</text:p></table:table-cell>
    </table:table-row>
   </table:table>
  </office:text>
 </office:body>
</office:document>
