# A training plan to start from. The hours are only examples.

apprentice Anna Berger: 5.10.2026 to 31.7.2029

closed: 24.12.2026 to 1.1.2027, 26.3.2027, 29.3.2027

skill Holz bearbeiten, 600 h: säge, hobel, fräs, zuschnitt, zugeschnitten, abgerichtet
skill Holzverbindungen, 300 h: zinken, gezinkt, zapfen, dübel, holzverbindung,
  schlitz und zapfen, nut und feder
skill Furnieren, 120 h: furnier
skill Oberflächen, 240 h: lack, schleif, geschliffen, beize, gebeizt, "öl", geölt, gewachst
skill Montage, 400 h: montage, montier, eingebaut

school: berufsschule, unterricht, "schule"
leave: urlaub, feiertag, "krank", krankgeschrieben, krankheit, arbeitsunfähig
