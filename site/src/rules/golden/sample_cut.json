{"stet_version":2,"hides":[[1,{"source":"Savar tannery, lot 41","shade":"cognac","grade":"a","stretch":90,"outline":[[631,1016],[620,981],[619,948],[628,919],[647,894],[676,872],[703,855],[729,844],[753,837],[776,836],[801,829],[827,816],[854,797],[883,772],[900,745],[906,716],[900,685],[883,651],[868,617],[855,581],[844,544],[835,506],[836,475],[847,450],[869,431],[900,418],[930,415],[958,422],[984,438],[1009,464],[1034,487],[1059,507],[1085,524],[1112,538],[1144,548],[1183,554],[1227,556],[1278,553],[1328,549],[1377,543],[1425,535],[1471,526],[1517,520],[1562,519],[1605,521],[1648,527],[1688,535],[1727,546],[1764,559],[1800,574],[1835,578],[1869,573],[1902,558],[1934,533],[1964,507],[1993,480],[2021,453],[2047,425],[2078,406],[2114,397],[2155,398],[2201,407],[2234,424],[2254,447],[2261,477],[2255,513],[2253,550],[2254,587],[2258,624],[2266,661],[2280,696],[2298,728],[2322,757],[2350,784],[2368,813],[2373,844],[2367,879],[2350,915],[2343,950],[2346,981],[2359,1010],[2382,1036],[2399,1059],[2410,1079],[2414,1095],[2411,1108],[2406,1123],[2397,1139],[2385,1158],[2369,1178],[2363,1203],[2365,1233],[2376,1269],[2395,1310],[2401,1349],[2392,1386],[2369,1421],[2332,1454],[2303,1488],[2283,1521],[2270,1555],[2266,1590],[2265,1623],[2267,1655],[2273,1686],[2282,1716],[2278,1743],[2261,1765],[2230,1784],[2187,1799],[2145,1805],[2104,1802],[2065,1791],[2027,1771],[1992,1749],[1960,1725],[1931,1699],[1905,1671],[1876,1653],[1843,1644],[1808,1645],[1768,1656],[1728,1666],[1688,1675],[1646,1683],[1604,1690],[1561,1693],[1517,1692],[1472,1688],[1427,1679],[1382,1671],[1336,1663],[1291,1656],[1245,1649],[1203,1648],[1164,1653],[1129,1663],[1097,1679],[1067,1697],[1037,1718],[1008,1742],[980,1768],[948,1786],[914,1795],[877,1795],[837,1786],[809,1771],[795,1750],[793,1724],[805,1691],[820,1656],[840,1618],[864,1577],[891,1534],[906,1496],[906,1462],[894,1434],[868,1410],[839,1392],[808,1380],[774,1372],[737,1370],[704,1364],[675,1352],[650,1336],[628,1315],[614,1289],[607,1260],[607,1226],[615,1188],[622,1155],[628,1129],[634,1108],[639,1093],[640,1073],[638,1047]],"marks":[],"is_put_away":false}],[2,{"source":"Savar tannery, lot 41","shade":"cognac","grade":"a","stretch":90,"outline":[[603,1028],[595,994],[597,962],[610,933],[634,906],[667,881],[700,861],[733,846],[765,837],[795,833],[823,825],[847,812],[868,796],[886,775],[895,749],[895,717],[888,680],[871,637],[857,598],[844,563],[832,532],[823,504],[825,478],[840,451],[868,426],[908,400],[945,391],[979,397],[1009,419],[1037,457],[1063,489],[1088,516],[1112,537],[1135,552],[1163,562],[1195,566],[1230,565],[1270,558],[1312,552],[1356,546],[1401,540],[1448,535],[1496,532],[1545,532],[1595,535],[1646,542],[1692,547],[1732,552],[1768,556],[1798,560],[1828,558],[1858,549],[1888,535],[1917,514],[1949,491],[1982,465],[2017,437],[2053,405],[2092,385],[2134,377],[2178,381],[2225,395],[2255,416],[2268,443],[2265,476],[2245,515],[2233,552],[2230,588],[2234,624],[2247,658],[2265,689],[2287,719],[2314,747],[2346,772],[2368,803],[2380,839],[2382,881],[2375,927],[2372,967],[2373,1000],[2380,1027],[2390,1046],[2400,1065],[2409,1083],[2417,1100],[2424,1115],[2424,1131],[2418,1147],[2404,1163],[2385,1180],[2372,1204],[2365,1235],[2366,1274],[2374,1321],[2373,1363],[2363,1401],[2343,1433],[2314,1461],[2289,1489],[2268,1517],[2251,1546],[2238,1574],[2230,1604],[2228,1636],[2232,1670],[2242,1706],[2240,1738],[2226,1766],[2200,1790],[2163,1811],[2126,1818],[2092,1812],[2058,1794],[2026,1762],[1994,1734],[1961,1708],[1929,1687],[1897,1668],[1864,1655],[1832,1646],[1800,1642],[1768,1644],[1733,1647],[1696,1652],[1656,1659],[1613,1668],[1569,1672],[1526,1671],[1483,1665],[1439,1653],[1396,1642],[1352,1632],[1309,1622],[1266,1613],[1225,1612],[1187,1618],[1151,1630],[1117,1651],[1083,1674],[1049,1702],[1016,1732],[983,1766],[950,1788],[916,1797],[882,1794],[847,1779],[823,1759],[811,1735],[810,1707],[820,1674],[832,1638],[848,1599],[867,1558],[888,1513],[899,1473],[901,1438],[893,1407],[875,1380],[852,1362],[825,1351],[793,1348],[757,1352],[723,1350],[693,1341],[665,1325],[641,1302],[626,1277],[621,1250],[625,1221],[639,1190],[646,1163],[648,1139],[643,1120],[631,1104],[621,1083],[611,1058]],"marks":[],"is_put_away":false}],[3,{"source":"Savar tannery, lot 38","shade":"honey","grade":"a","stretch":90,"outline":[[623,1022],[608,987],[604,955],[611,927],[629,902],[659,882],[689,866],[718,856],[747,850],[775,850],[804,842],[832,825],[860,801],[888,768],[904,735],[909,702],[903,670],[884,637],[867,604],[852,571],[838,538],[825,504],[825,473],[836,445],[861,420],[897,397],[931,388],[961,392],[988,409],[1012,440],[1039,469],[1069,497],[1104,525],[1141,550],[1180,567],[1219,575],[1259,575],[1300,565],[1342,554],[1384,543],[1427,530],[1471,518],[1517,512],[1564,515],[1613,526],[1663,544],[1709,559],[1750,572],[1786,581],[1818,588],[1847,585],[1873,573],[1897,551],[1919,519],[1943,490],[1971,463],[2001,438],[2035,415],[2073,401],[2115,393],[2161,394],[2211,402],[2247,419],[2270,446],[2278,482],[2272,528],[2269,569],[2270,606],[2273,638],[2280,665],[2291,692],[2307,720],[2327,748],[2351,776],[2366,808],[2371,843],[2368,883],[2355,926],[2350,964],[2353,996],[2364,1022],[2383,1041],[2398,1060],[2409,1076],[2416,1092],[2419,1105],[2417,1120],[2409,1135],[2397,1152],[2379,1170],[2368,1195],[2365,1228],[2369,1269],[2380,1317],[2380,1361],[2370,1399],[2348,1433],[2315,1461],[2289,1489],[2270,1516],[2257,1544],[2252,1570],[2250,1601],[2254,1635],[2262,1674],[2275,1716],[2271,1752],[2252,1781],[2216,1805],[2164,1822],[2119,1827],[2079,1821],[2044,1804],[2016,1775],[1988,1747],[1960,1720],[1933,1694],[1906,1669],[1877,1651],[1848,1640],[1818,1637],[1787,1641],[1751,1645],[1709,1648],[1662,1652],[1610,1654],[1559,1657],[1510,1659],[1462,1661],[1415,1663],[1371,1661],[1330,1655],[1290,1647],[1252,1635],[1215,1632],[1178,1638],[1141,1653],[1105,1678],[1070,1703],[1037,1730],[1006,1758],[976,1787],[947,1804],[918,1808],[889,1800],[861,1780],[841,1756],[830,1729],[827,1698],[833,1664],[843,1630],[855,1594],[871,1557],[890,1519],[899,1484],[896,1451],[884,1419],[860,1390],[836,1369],[810,1354],[783,1348],[754,1348],[725,1344],[696,1334],[667,1319],[638,1300],[619,1277],[609,1251],[609,1222],[618,1190],[626,1162],[633,1138],[638,1117],[641,1101],[640,1079],[634,1053]],"marks":[],"is_put_away":false}],[4,{"source":"Kushtia goat, lot 7","shade":"olive","grade":"a","stretch":90,"outline":[[1007,1067],[1004,1049],[1004,1032],[1009,1017],[1018,1003],[1032,990],[1047,981],[1063,974],[1081,970],[1100,968],[1117,963],[1130,954],[1139,941],[1146,924],[1149,908],[1147,891],[1141,874],[1131,857],[1123,840],[1117,821],[1114,801],[1112,781],[1116,763],[1127,748],[1143,736],[1164,726],[1185,723],[1203,725],[1220,734],[1235,749],[1251,764],[1266,777],[1282,791],[1298,803],[1316,811],[1336,814],[1357,811],[1379,804],[1403,798],[1428,794],[1453,791],[1480,790],[1507,790],[1534,791],[1560,793],[1587,796],[1611,801],[1632,806],[1651,813],[1666,821],[1683,821],[1700,815],[1718,803],[1736,783],[1755,765],[1775,750],[1794,737],[1815,726],[1835,720],[1854,717],[1873,719],[1891,726],[1905,736],[1913,751],[1917,770],[1916,794],[1918,815],[1922,835],[1929,851],[1938,866],[1948,881],[1958,897],[1969,913],[1980,929],[1986,947],[1987,965],[1982,985],[1972,1005],[1968,1025],[1968,1042],[1974,1058],[1985,1072],[1994,1085],[2001,1096],[2007,1106],[2011,1115],[2011,1123],[2006,1130],[1998,1138],[1985,1145],[1976,1156],[1972,1171],[1973,1190],[1978,1213],[1980,1235],[1977,1255],[1972,1274],[1962,1291],[1953,1308],[1944,1325],[1935,1341],[1927,1357],[1921,1374],[1917,1393],[1916,1414],[1917,1436],[1913,1453],[1904,1466],[1889,1474],[1870,1477],[1850,1476],[1829,1470],[1808,1460],[1787,1446],[1768,1432],[1751,1418],[1738,1404],[1728,1389],[1715,1380],[1699,1375],[1681,1376],[1661,1382],[1638,1387],[1614,1392],[1589,1397],[1561,1401],[1533,1404],[1505,1406],[1478,1407],[1450,1406],[1423,1405],[1396,1401],[1371,1396],[1346,1389],[1325,1386],[1308,1388],[1294,1393],[1284,1403],[1272,1415],[1258,1429],[1243,1445],[1226,1465],[1207,1476],[1188,1479],[1167,1473],[1145,1460],[1130,1446],[1121,1430],[1120,1413],[1125,1395],[1133,1377],[1142,1360],[1152,1345],[1164,1330],[1170,1314],[1168,1297],[1160,1280],[1146,1261],[1131,1247],[1117,1236],[1104,1228],[1090,1225],[1077,1221],[1062,1216],[1046,1212],[1030,1207],[1019,1198],[1014,1184],[1014,1166],[1019,1143],[1022,1125],[1023,1112],[1022,1104],[1018,1100],[1015,1092],[1011,1081]],"marks":[],"is_put_away":false}]],"styles":[{"id":1,"name":"Padma tote","look":"tote","parts":[{"id":1,"name":"Body","shape":"tapered","length":380,"width":300,"margin":12,"grade":"a","stretch":"firm","is_visible":true,"count":2},{"id":2,"name":"Base","shape":"rounded","length":310,"width":120,"margin":12,"grade":"b","stretch":"either","is_visible":true,"count":1},{"id":3,"name":"Handle","shape":"pointed","length":560,"width":30,"margin":0,"grade":"b","stretch":"firm","is_visible":true,"count":2},{"id":4,"name":"Inner pocket","shape":"pocket","length":200,"width":140,"margin":8,"grade":"c","stretch":"either","is_visible":false,"count":1}]},{"id":2,"name":"Meghna satchel","look":"satchel","parts":[{"id":5,"name":"Flap","shape":"pocket","length":260,"width":190,"margin":8,"grade":"a","stretch":"either","is_visible":true,"count":1},{"id":6,"name":"Panel","shape":"pocket","length":260,"width":200,"margin":10,"grade":"b","stretch":"either","is_visible":true,"count":2},{"id":7,"name":"Gusset","shape":"rectangle","length":580,"width":70,"margin":10,"grade":"b","stretch":"giving","is_visible":true,"count":1},{"id":8,"name":"Strap","shape":"pointed","length":1000,"width":30,"margin":0,"grade":"b","stretch":"firm","is_visible":true,"count":1},{"id":9,"name":"Divider","shape":"pocket","length":240,"width":170,"margin":8,"grade":"c","stretch":"either","is_visible":false,"count":1}]},{"id":3,"name":"Teesta pouch","look":"pouch","parts":[{"id":10,"name":"Side","shape":"rounded","length":190,"width":120,"margin":8,"grade":"b","stretch":"either","is_visible":true,"count":2},{"id":11,"name":"Wrist loop","shape":"rectangle","length":300,"width":20,"margin":0,"grade":"b","stretch":"firm","is_visible":true,"count":1},{"id":12,"name":"Card slip","shape":"rectangle","length":100,"width":70,"margin":6,"grade":"c","stretch":"either","is_visible":false,"count":1}]}],"order":{"number":1,"customer":"Gulshan Leather House","quantities":[[1,4],[2,3],[3,3]]},"pieces":[[1,{"part":{"id":10,"name":"Side","shape":"rounded","length":190,"width":120,"margin":8,"grade":"b","stretch":"either","is_visible":true,"count":2},"hide":4,"pose":{"at":{"x":1420,"y":1030},"angle":0}}],[2,{"part":{"id":10,"name":"Side","shape":"rounded","length":190,"width":120,"margin":8,"grade":"b","stretch":"either","is_visible":true,"count":2},"hide":4,"pose":{"at":{"x":1420,"y":1170},"angle":0}}],[3,{"part":{"id":11,"name":"Wrist loop","shape":"rectangle","length":300,"width":20,"margin":0,"grade":"b","stretch":"firm","is_visible":true,"count":1},"hide":4,"pose":{"at":{"x":1470,"y":945},"angle":0}}],[4,{"part":{"id":12,"name":"Card slip","shape":"rectangle","length":100,"width":70,"margin":6,"grade":"c","stretch":"either","is_visible":false,"count":1},"hide":4,"pose":{"at":{"x":1200,"y":1100},"angle":90}}],[5,{"part":{"id":1,"name":"Body","shape":"tapered","length":380,"width":300,"margin":12,"grade":"a","stretch":"firm","is_visible":true,"count":2},"hide":1,"pose":{"at":{"x":1359,"y":925},"angle":0}}],[6,{"part":{"id":1,"name":"Body","shape":"tapered","length":380,"width":300,"margin":12,"grade":"a","stretch":"firm","is_visible":true,"count":2},"hide":1,"pose":{"at":{"x":1734,"y":910},"angle":180}}],[7,{"part":{"id":2,"name":"Base","shape":"rounded","length":310,"width":120,"margin":12,"grade":"b","stretch":"either","is_visible":true,"count":1},"hide":1,"pose":{"at":{"x":896,"y":975},"angle":90}}],[8,{"part":{"id":4,"name":"Inner pocket","shape":"pocket","length":200,"width":140,"margin":8,"grade":"c","stretch":"either","is_visible":false,"count":1},"hide":1,"pose":{"at":{"x":715,"y":985},"angle":90}}],[9,{"part":{"id":3,"name":"Handle","shape":"pointed","length":560,"width":30,"margin":0,"grade":"b","stretch":"firm","is_visible":true,"count":2},"hide":1,"pose":{"at":{"x":1181,"y":685},"angle":0}}],[10,{"part":{"id":3,"name":"Handle","shape":"pointed","length":560,"width":30,"margin":0,"grade":"b","stretch":"firm","is_visible":true,"count":2},"hide":1,"pose":{"at":{"x":1186,"y":720},"angle":0}}],[11,{"part":{"id":1,"name":"Body","shape":"tapered","length":380,"width":300,"margin":12,"grade":"a","stretch":"firm","is_visible":true,"count":2},"hide":1,"pose":{"at":{"x":1959,"y":1240},"angle":0}}],[12,{"part":{"id":5,"name":"Flap","shape":"pocket","length":260,"width":190,"margin":8,"grade":"a","stretch":"either","is_visible":true,"count":1},"hide":1,"pose":{"at":{"x":1585,"y":1250},"angle":0}}],[13,{"part":{"id":1,"name":"Body","shape":"tapered","length":380,"width":300,"margin":12,"grade":"a","stretch":"firm","is_visible":true,"count":2},"hide":2,"pose":{"at":{"x":1344,"y":1065},"angle":180}}],[14,{"part":{"id":3,"name":"Handle","shape":"pointed","length":560,"width":30,"margin":0,"grade":"b","stretch":"firm","is_visible":true,"count":2},"hide":2,"pose":{"at":{"x":1171,"y":690},"angle":0}}],[15,{"part":{"id":3,"name":"Handle","shape":"pointed","length":560,"width":30,"margin":0,"grade":"b","stretch":"firm","is_visible":true,"count":2},"hide":2,"pose":{"at":{"x":1175,"y":725},"angle":0}}],[16,{"part":{"id":2,"name":"Base","shape":"rounded","length":310,"width":120,"margin":12,"grade":"b","stretch":"either","is_visible":true,"count":1},"hide":2,"pose":{"at":{"x":897,"y":985},"angle":90}}],[17,{"part":{"id":4,"name":"Inner pocket","shape":"pocket","length":200,"width":140,"margin":8,"grade":"c","stretch":"either","is_visible":false,"count":1},"hide":2,"pose":{"at":{"x":694,"y":1005},"angle":90}}],[18,{"part":{"id":1,"name":"Body","shape":"tapered","length":380,"width":300,"margin":12,"grade":"a","stretch":"firm","is_visible":true,"count":2},"hide":2,"pose":{"at":{"x":1710,"y":910},"angle":0}}],[19,{"part":{"id":1,"name":"Body","shape":"tapered","length":380,"width":300,"margin":12,"grade":"a","stretch":"firm","is_visible":true,"count":2},"hide":2,"pose":{"at":{"x":1733,"y":1240},"angle":180}}],[20,{"part":{"id":3,"name":"Handle","shape":"pointed","length":560,"width":30,"margin":0,"grade":"b","stretch":"firm","is_visible":true,"count":2},"hide":2,"pose":{"at":{"x":1181,"y":1450},"angle":0}}],[21,{"part":{"id":3,"name":"Handle","shape":"pointed","length":560,"width":30,"margin":0,"grade":"b","stretch":"firm","is_visible":true,"count":2},"hide":1,"pose":{"at":{"x":1183,"y":1450},"angle":0}}],[22,{"part":{"id":2,"name":"Base","shape":"rounded","length":310,"width":120,"margin":12,"grade":"b","stretch":"either","is_visible":true,"count":1},"hide":1,"pose":{"at":{"x":1042,"y":910},"angle":90}}],[23,{"part":{"id":4,"name":"Inner pocket","shape":"pocket","length":200,"width":140,"margin":8,"grade":"c","stretch":"either","is_visible":false,"count":1},"hide":1,"pose":{"at":{"x":702,"y":1205},"angle":90}}],[24,{"part":{"id":1,"name":"Body","shape":"tapered","length":380,"width":300,"margin":12,"grade":"a","stretch":"firm","is_visible":true,"count":2},"hide":3,"pose":{"at":{"x":1333,"y":1165},"angle":180}}],[25,{"part":{"id":1,"name":"Body","shape":"tapered","length":380,"width":300,"margin":12,"grade":"a","stretch":"firm","is_visible":true,"count":2},"hide":3,"pose":{"at":{"x":1678,"y":910},"angle":0}}],[26,{"part":{"id":3,"name":"Handle","shape":"pointed","length":560,"width":30,"margin":0,"grade":"b","stretch":"firm","is_visible":true,"count":2},"hide":3,"pose":{"at":{"x":1187,"y":685},"angle":0}}],[27,{"part":{"id":3,"name":"Handle","shape":"pointed","length":560,"width":30,"margin":0,"grade":"b","stretch":"firm","is_visible":true,"count":2},"hide":3,"pose":{"at":{"x":1187,"y":720},"angle":0}}],[28,{"part":{"id":2,"name":"Base","shape":"rounded","length":310,"width":120,"margin":12,"grade":"b","stretch":"either","is_visible":true,"count":1},"hide":3,"pose":{"at":{"x":897,"y":985},"angle":90}}],[29,{"part":{"id":4,"name":"Inner pocket","shape":"pocket","length":200,"width":140,"margin":8,"grade":"c","stretch":"either","is_visible":false,"count":1},"hide":3,"pose":{"at":{"x":711,"y":985},"angle":90}}],[30,{"part":{"id":5,"name":"Flap","shape":"pocket","length":260,"width":190,"margin":8,"grade":"a","stretch":"either","is_visible":true,"count":1},"hide":1,"pose":{"at":{"x":1247,"y":1230},"angle":90}}],[31,{"part":{"id":8,"name":"Strap","shape":"pointed","length":1000,"width":30,"margin":0,"grade":"b","stretch":"firm","is_visible":true,"count":1},"hide":2,"pose":{"at":{"x":1394,"y":1495},"angle":0}}],[32,{"part":{"id":7,"name":"Gusset","shape":"rectangle","length":580,"width":70,"margin":10,"grade":"b","stretch":"giving","is_visible":true,"count":1},"hide":2,"pose":{"at":{"x":1049,"y":1045},"angle":90}}],[33,{"part":{"id":6,"name":"Panel","shape":"pocket","length":260,"width":200,"margin":10,"grade":"b","stretch":"either","is_visible":true,"count":2},"hide":1,"pose":{"at":{"x":949,"y":1285},"angle":90}}],[34,{"part":{"id":6,"name":"Panel","shape":"pocket","length":260,"width":200,"margin":10,"grade":"b","stretch":"either","is_visible":true,"count":2},"hide":1,"pose":{"at":{"x":1604,"y":1465},"angle":0}}],[35,{"part":{"id":9,"name":"Divider","shape":"pocket","length":240,"width":170,"margin":8,"grade":"c","stretch":"either","is_visible":false,"count":1},"hide":2,"pose":{"at":{"x":784,"y":1250},"angle":0}}],[36,{"part":{"id":5,"name":"Flap","shape":"pocket","length":260,"width":190,"margin":8,"grade":"a","stretch":"either","is_visible":true,"count":1},"hide":2,"pose":{"at":{"x":2010,"y":890},"angle":90}}],[37,{"part":{"id":8,"name":"Strap","shape":"pointed","length":1000,"width":30,"margin":0,"grade":"b","stretch":"firm","is_visible":true,"count":1},"hide":2,"pose":{"at":{"x":1631,"y":1530},"angle":0}}],[38,{"part":{"id":7,"name":"Gusset","shape":"rectangle","length":580,"width":70,"margin":10,"grade":"b","stretch":"giving","is_visible":true,"count":1},"hide":2,"pose":{"at":{"x":2160,"y":920},"angle":90}}],[39,{"part":{"id":6,"name":"Panel","shape":"pocket","length":260,"width":200,"margin":10,"grade":"b","stretch":"either","is_visible":true,"count":2},"hide":1,"pose":{"at":{"x":2046,"y":735},"angle":0}}],[40,{"part":{"id":6,"name":"Panel","shape":"pocket","length":260,"width":200,"margin":10,"grade":"b","stretch":"either","is_visible":true,"count":2},"hide":2,"pose":{"at":{"x":2048,"y":1360},"angle":270}}],[41,{"part":{"id":9,"name":"Divider","shape":"pocket","length":240,"width":170,"margin":8,"grade":"c","stretch":"either","is_visible":false,"count":1},"hide":3,"pose":{"at":{"x":808,"y":1250},"angle":0}}],[42,{"part":{"id":5,"name":"Flap","shape":"pocket","length":260,"width":190,"margin":8,"grade":"a","stretch":"either","is_visible":true,"count":1},"hide":3,"pose":{"at":{"x":1308,"y":870},"angle":0}}],[43,{"part":{"id":8,"name":"Strap","shape":"pointed","length":1000,"width":30,"margin":0,"grade":"b","stretch":"firm","is_visible":true,"count":1},"hide":3,"pose":{"at":{"x":1396,"y":1450},"angle":0}}],[44,{"part":{"id":7,"name":"Gusset","shape":"rectangle","length":580,"width":70,"margin":10,"grade":"b","stretch":"giving","is_visible":true,"count":1},"hide":3,"pose":{"at":{"x":1016,"y":1040},"angle":90}}],[45,{"part":{"id":6,"name":"Panel","shape":"pocket","length":260,"width":200,"margin":10,"grade":"b","stretch":"either","is_visible":true,"count":2},"hide":3,"pose":{"at":{"x":2023,"y":735},"angle":0}}],[46,{"part":{"id":6,"name":"Panel","shape":"pocket","length":260,"width":200,"margin":10,"grade":"b","stretch":"either","is_visible":true,"count":2},"hide":3,"pose":{"at":{"x":2110,"y":1360},"angle":90}}],[47,{"part":{"id":9,"name":"Divider","shape":"pocket","length":240,"width":170,"margin":8,"grade":"c","stretch":"either","is_visible":false,"count":1},"hide":3,"pose":{"at":{"x":1027,"y":1565},"angle":0}}],[48,{"part":{"id":11,"name":"Wrist loop","shape":"rectangle","length":300,"width":20,"margin":0,"grade":"b","stretch":"firm","is_visible":true,"count":1},"hide":2,"pose":{"at":{"x":1012,"y":1360},"angle":0}}],[49,{"part":{"id":10,"name":"Side","shape":"rounded","length":190,"width":120,"margin":8,"grade":"b","stretch":"either","is_visible":true,"count":2},"hide":1,"pose":{"at":{"x":1849,"y":1485},"angle":0}}],[50,{"part":{"id":10,"name":"Side","shape":"rounded","length":190,"width":120,"margin":8,"grade":"b","stretch":"either","is_visible":true,"count":2},"hide":1,"pose":{"at":{"x":2057,"y":1490},"angle":0}}],[51,{"part":{"id":12,"name":"Card slip","shape":"rectangle","length":100,"width":70,"margin":6,"grade":"c","stretch":"either","is_visible":false,"count":1},"hide":3,"pose":{"at":{"x":886,"y":495},"angle":90}}],[52,{"part":{"id":11,"name":"Wrist loop","shape":"rectangle","length":300,"width":20,"margin":0,"grade":"b","stretch":"firm","is_visible":true,"count":1},"hide":2,"pose":{"at":{"x":1035,"y":1385},"angle":0}}],[53,{"part":{"id":10,"name":"Side","shape":"rounded","length":190,"width":120,"margin":8,"grade":"b","stretch":"either","is_visible":true,"count":2},"hide":2,"pose":{"at":{"x":1199,"y":815},"angle":0}}],[54,{"part":{"id":10,"name":"Side","shape":"rounded","length":190,"width":120,"margin":8,"grade":"b","stretch":"either","is_visible":true,"count":2},"hide":2,"pose":{"at":{"x":1267,"y":1300},"angle":0}}],[55,{"part":{"id":12,"name":"Card slip","shape":"rectangle","length":100,"width":70,"margin":6,"grade":"c","stretch":"either","is_visible":false,"count":1},"hide":2,"pose":{"at":{"x":887,"y":505},"angle":90}}]],"cut_for":[[1,0],[2,0],[3,0],[4,0],[5,1],[6,1],[7,1],[8,1],[9,1],[10,1],[11,2],[13,2],[14,2],[15,2],[16,2],[17,2],[18,3],[19,3],[20,3],[21,3],[22,3],[23,3],[24,4],[25,4],[26,4],[27,4],[28,4],[29,4],[30,5],[31,5],[32,5],[33,5],[34,5],[35,5],[36,6],[37,6],[38,6],[39,6],[40,6],[41,6],[42,7],[43,7],[44,7],[45,7],[46,7],[47,7],[48,8],[49,8],[50,8],[51,8],[52,9],[53,9],[54,9],[55,9]],"finished":[{"serial":1,"bag":{"style":{"id":3,"name":"Teesta pouch","look":"pouch","parts":[{"id":10,"name":"Side","shape":"rounded","length":190,"width":120,"margin":8,"grade":"b","stretch":"either","is_visible":true,"count":2},{"id":11,"name":"Wrist loop","shape":"rectangle","length":300,"width":20,"margin":0,"grade":"b","stretch":"firm","is_visible":true,"count":1},{"id":12,"name":"Card slip","shape":"rectangle","length":100,"width":70,"margin":6,"grade":"c","stretch":"either","is_visible":false,"count":1}]},"pieces":[{"id":1,"piece":{"part":{"id":10,"name":"Side","shape":"rounded","length":190,"width":120,"margin":8,"grade":"b","stretch":"either","is_visible":true,"count":2},"hide":4,"pose":{"at":{"x":1420,"y":1030},"angle":0}},"shade":"olive"},{"id":2,"piece":{"part":{"id":10,"name":"Side","shape":"rounded","length":190,"width":120,"margin":8,"grade":"b","stretch":"either","is_visible":true,"count":2},"hide":4,"pose":{"at":{"x":1420,"y":1170},"angle":0}},"shade":"olive"},{"id":3,"piece":{"part":{"id":11,"name":"Wrist loop","shape":"rectangle","length":300,"width":20,"margin":0,"grade":"b","stretch":"firm","is_visible":true,"count":1},"hide":4,"pose":{"at":{"x":1470,"y":945},"angle":0}},"shade":"olive"},{"id":4,"piece":{"part":{"id":12,"name":"Card slip","shape":"rectangle","length":100,"width":70,"margin":6,"grade":"c","stretch":"either","is_visible":false,"count":1},"hide":4,"pose":{"at":{"x":1200,"y":1100},"angle":90}},"shade":"olive"}]},"number":1,"order":1,"customer":"Gulshan Leather House","date":"2027-01-07"},{"serial":4,"bag":{"style":{"id":1,"name":"Padma tote","look":"tote","parts":[{"id":1,"name":"Body","shape":"tapered","length":380,"width":300,"margin":12,"grade":"a","stretch":"firm","is_visible":true,"count":2},{"id":2,"name":"Base","shape":"rounded","length":310,"width":120,"margin":12,"grade":"b","stretch":"either","is_visible":true,"count":1},{"id":3,"name":"Handle","shape":"pointed","length":560,"width":30,"margin":0,"grade":"b","stretch":"firm","is_visible":true,"count":2},{"id":4,"name":"Inner pocket","shape":"pocket","length":200,"width":140,"margin":8,"grade":"c","stretch":"either","is_visible":false,"count":1}]},"pieces":[{"id":5,"piece":{"part":{"id":1,"name":"Body","shape":"tapered","length":380,"width":300,"margin":12,"grade":"a","stretch":"firm","is_visible":true,"count":2},"hide":1,"pose":{"at":{"x":1359,"y":925},"angle":0}},"shade":"cognac"},{"id":6,"piece":{"part":{"id":1,"name":"Body","shape":"tapered","length":380,"width":300,"margin":12,"grade":"a","stretch":"firm","is_visible":true,"count":2},"hide":1,"pose":{"at":{"x":1734,"y":910},"angle":180}},"shade":"cognac"},{"id":7,"piece":{"part":{"id":2,"name":"Base","shape":"rounded","length":310,"width":120,"margin":12,"grade":"b","stretch":"either","is_visible":true,"count":1},"hide":1,"pose":{"at":{"x":896,"y":975},"angle":90}},"shade":"cognac"},{"id":8,"piece":{"part":{"id":4,"name":"Inner pocket","shape":"pocket","length":200,"width":140,"margin":8,"grade":"c","stretch":"either","is_visible":false,"count":1},"hide":1,"pose":{"at":{"x":715,"y":985},"angle":90}},"shade":"cognac"},{"id":9,"piece":{"part":{"id":3,"name":"Handle","shape":"pointed","length":560,"width":30,"margin":0,"grade":"b","stretch":"firm","is_visible":true,"count":2},"hide":1,"pose":{"at":{"x":1181,"y":685},"angle":0}},"shade":"cognac"},{"id":10,"piece":{"part":{"id":3,"name":"Handle","shape":"pointed","length":560,"width":30,"margin":0,"grade":"b","stretch":"firm","is_visible":true,"count":2},"hide":1,"pose":{"at":{"x":1186,"y":720},"angle":0}},"shade":"cognac"}]},"number":1,"order":1,"customer":"Gulshan Leather House","date":"2027-01-08"},{"serial":5,"bag":{"style":{"id":1,"name":"Padma tote","look":"tote","parts":[{"id":1,"name":"Body","shape":"tapered","length":380,"width":300,"margin":12,"grade":"a","stretch":"firm","is_visible":true,"count":2},{"id":2,"name":"Base","shape":"rounded","length":310,"width":120,"margin":12,"grade":"b","stretch":"either","is_visible":true,"count":1},{"id":3,"name":"Handle","shape":"pointed","length":560,"width":30,"margin":0,"grade":"b","stretch":"firm","is_visible":true,"count":2},{"id":4,"name":"Inner pocket","shape":"pocket","length":200,"width":140,"margin":8,"grade":"c","stretch":"either","is_visible":false,"count":1}]},"pieces":[{"id":11,"piece":{"part":{"id":1,"name":"Body","shape":"tapered","length":380,"width":300,"margin":12,"grade":"a","stretch":"firm","is_visible":true,"count":2},"hide":1,"pose":{"at":{"x":1959,"y":1240},"angle":0}},"shade":"cognac"},{"id":13,"piece":{"part":{"id":1,"name":"Body","shape":"tapered","length":380,"width":300,"margin":12,"grade":"a","stretch":"firm","is_visible":true,"count":2},"hide":2,"pose":{"at":{"x":1344,"y":1065},"angle":180}},"shade":"cognac"},{"id":14,"piece":{"part":{"id":3,"name":"Handle","shape":"pointed","length":560,"width":30,"margin":0,"grade":"b","stretch":"firm","is_visible":true,"count":2},"hide":2,"pose":{"at":{"x":1171,"y":690},"angle":0}},"shade":"cognac"},{"id":15,"piece":{"part":{"id":3,"name":"Handle","shape":"pointed","length":560,"width":30,"margin":0,"grade":"b","stretch":"firm","is_visible":true,"count":2},"hide":2,"pose":{"at":{"x":1175,"y":725},"angle":0}},"shade":"cognac"},{"id":16,"piece":{"part":{"id":2,"name":"Base","shape":"rounded","length":310,"width":120,"margin":12,"grade":"b","stretch":"either","is_visible":true,"count":1},"hide":2,"pose":{"at":{"x":897,"y":985},"angle":90}},"shade":"cognac"},{"id":17,"piece":{"part":{"id":4,"name":"Inner pocket","shape":"pocket","length":200,"width":140,"margin":8,"grade":"c","stretch":"either","is_visible":false,"count":1},"hide":2,"pose":{"at":{"x":694,"y":1005},"angle":90}},"shade":"cognac"}]},"number":2,"order":1,"customer":"Gulshan Leather House","date":"2027-01-08"},{"serial":6,"bag":{"style":{"id":1,"name":"Padma tote","look":"tote","parts":[{"id":1,"name":"Body","shape":"tapered","length":380,"width":300,"margin":12,"grade":"a","stretch":"firm","is_visible":true,"count":2},{"id":2,"name":"Base","shape":"rounded","length":310,"width":120,"margin":12,"grade":"b","stretch":"either","is_visible":true,"count":1},{"id":3,"name":"Handle","shape":"pointed","length":560,"width":30,"margin":0,"grade":"b","stretch":"firm","is_visible":true,"count":2},{"id":4,"name":"Inner pocket","shape":"pocket","length":200,"width":140,"margin":8,"grade":"c","stretch":"either","is_visible":false,"count":1}]},"pieces":[{"id":18,"piece":{"part":{"id":1,"name":"Body","shape":"tapered","length":380,"width":300,"margin":12,"grade":"a","stretch":"firm","is_visible":true,"count":2},"hide":2,"pose":{"at":{"x":1710,"y":910},"angle":0}},"shade":"cognac"},{"id":19,"piece":{"part":{"id":1,"name":"Body","shape":"tapered","length":380,"width":300,"margin":12,"grade":"a","stretch":"firm","is_visible":true,"count":2},"hide":2,"pose":{"at":{"x":1733,"y":1240},"angle":180}},"shade":"cognac"},{"id":20,"piece":{"part":{"id":3,"name":"Handle","shape":"pointed","length":560,"width":30,"margin":0,"grade":"b","stretch":"firm","is_visible":true,"count":2},"hide":2,"pose":{"at":{"x":1181,"y":1450},"angle":0}},"shade":"cognac"},{"id":21,"piece":{"part":{"id":3,"name":"Handle","shape":"pointed","length":560,"width":30,"margin":0,"grade":"b","stretch":"firm","is_visible":true,"count":2},"hide":1,"pose":{"at":{"x":1183,"y":1450},"angle":0}},"shade":"cognac"},{"id":22,"piece":{"part":{"id":2,"name":"Base","shape":"rounded","length":310,"width":120,"margin":12,"grade":"b","stretch":"either","is_visible":true,"count":1},"hide":1,"pose":{"at":{"x":1042,"y":910},"angle":90}},"shade":"cognac"},{"id":23,"piece":{"part":{"id":4,"name":"Inner pocket","shape":"pocket","length":200,"width":140,"margin":8,"grade":"c","stretch":"either","is_visible":false,"count":1},"hide":1,"pose":{"at":{"x":702,"y":1205},"angle":90}},"shade":"cognac"}]},"number":3,"order":1,"customer":"Gulshan Leather House","date":"2027-01-08"},{"serial":7,"bag":{"style":{"id":1,"name":"Padma tote","look":"tote","parts":[{"id":1,"name":"Body","shape":"tapered","length":380,"width":300,"margin":12,"grade":"a","stretch":"firm","is_visible":true,"count":2},{"id":2,"name":"Base","shape":"rounded","length":310,"width":120,"margin":12,"grade":"b","stretch":"either","is_visible":true,"count":1},{"id":3,"name":"Handle","shape":"pointed","length":560,"width":30,"margin":0,"grade":"b","stretch":"firm","is_visible":true,"count":2},{"id":4,"name":"Inner pocket","shape":"pocket","length":200,"width":140,"margin":8,"grade":"c","stretch":"either","is_visible":false,"count":1}]},"pieces":[{"id":24,"piece":{"part":{"id":1,"name":"Body","shape":"tapered","length":380,"width":300,"margin":12,"grade":"a","stretch":"firm","is_visible":true,"count":2},"hide":3,"pose":{"at":{"x":1333,"y":1165},"angle":180}},"shade":"honey"},{"id":25,"piece":{"part":{"id":1,"name":"Body","shape":"tapered","length":380,"width":300,"margin":12,"grade":"a","stretch":"firm","is_visible":true,"count":2},"hide":3,"pose":{"at":{"x":1678,"y":910},"angle":0}},"shade":"honey"},{"id":26,"piece":{"part":{"id":3,"name":"Handle","shape":"pointed","length":560,"width":30,"margin":0,"grade":"b","stretch":"firm","is_visible":true,"count":2},"hide":3,"pose":{"at":{"x":1187,"y":685},"angle":0}},"shade":"honey"},{"id":27,"piece":{"part":{"id":3,"name":"Handle","shape":"pointed","length":560,"width":30,"margin":0,"grade":"b","stretch":"firm","is_visible":true,"count":2},"hide":3,"pose":{"at":{"x":1187,"y":720},"angle":0}},"shade":"honey"},{"id":28,"piece":{"part":{"id":2,"name":"Base","shape":"rounded","length":310,"width":120,"margin":12,"grade":"b","stretch":"either","is_visible":true,"count":1},"hide":3,"pose":{"at":{"x":897,"y":985},"angle":90}},"shade":"honey"},{"id":29,"piece":{"part":{"id":4,"name":"Inner pocket","shape":"pocket","length":200,"width":140,"margin":8,"grade":"c","stretch":"either","is_visible":false,"count":1},"hide":3,"pose":{"at":{"x":711,"y":985},"angle":90}},"shade":"honey"}]},"number":4,"order":1,"customer":"Gulshan Leather House","date":"2027-01-08"},{"serial":8,"bag":{"style":{"id":2,"name":"Meghna satchel","look":"satchel","parts":[{"id":5,"name":"Flap","shape":"pocket","length":260,"width":190,"margin":8,"grade":"a","stretch":"either","is_visible":true,"count":1},{"id":6,"name":"Panel","shape":"pocket","length":260,"width":200,"margin":10,"grade":"b","stretch":"either","is_visible":true,"count":2},{"id":7,"name":"Gusset","shape":"rectangle","length":580,"width":70,"margin":10,"grade":"b","stretch":"giving","is_visible":true,"count":1},{"id":8,"name":"Strap","shape":"pointed","length":1000,"width":30,"margin":0,"grade":"b","stretch":"firm","is_visible":true,"count":1},{"id":9,"name":"Divider","shape":"pocket","length":240,"width":170,"margin":8,"grade":"c","stretch":"either","is_visible":false,"count":1}]},"pieces":[{"id":30,"piece":{"part":{"id":5,"name":"Flap","shape":"pocket","length":260,"width":190,"margin":8,"grade":"a","stretch":"either","is_visible":true,"count":1},"hide":1,"pose":{"at":{"x":1247,"y":1230},"angle":90}},"shade":"cognac"},{"id":31,"piece":{"part":{"id":8,"name":"Strap","shape":"pointed","length":1000,"width":30,"margin":0,"grade":"b","stretch":"firm","is_visible":true,"count":1},"hide":2,"pose":{"at":{"x":1394,"y":1495},"angle":0}},"shade":"cognac"},{"id":32,"piece":{"part":{"id":7,"name":"Gusset","shape":"rectangle","length":580,"width":70,"margin":10,"grade":"b","stretch":"giving","is_visible":true,"count":1},"hide":2,"pose":{"at":{"x":1049,"y":1045},"angle":90}},"shade":"cognac"},{"id":33,"piece":{"part":{"id":6,"name":"Panel","shape":"pocket","length":260,"width":200,"margin":10,"grade":"b","stretch":"either","is_visible":true,"count":2},"hide":1,"pose":{"at":{"x":949,"y":1285},"angle":90}},"shade":"cognac"},{"id":34,"piece":{"part":{"id":6,"name":"Panel","shape":"pocket","length":260,"width":200,"margin":10,"grade":"b","stretch":"either","is_visible":true,"count":2},"hide":1,"pose":{"at":{"x":1604,"y":1465},"angle":0}},"shade":"cognac"},{"id":35,"piece":{"part":{"id":9,"name":"Divider","shape":"pocket","length":240,"width":170,"margin":8,"grade":"c","stretch":"either","is_visible":false,"count":1},"hide":2,"pose":{"at":{"x":784,"y":1250},"angle":0}},"shade":"cognac"}]},"number":1,"order":1,"customer":"Gulshan Leather House","date":"2027-01-08"},{"serial":9,"bag":{"style":{"id":2,"name":"Meghna satchel","look":"satchel","parts":[{"id":5,"name":"Flap","shape":"pocket","length":260,"width":190,"margin":8,"grade":"a","stretch":"either","is_visible":true,"count":1},{"id":6,"name":"Panel","shape":"pocket","length":260,"width":200,"margin":10,"grade":"b","stretch":"either","is_visible":true,"count":2},{"id":7,"name":"Gusset","shape":"rectangle","length":580,"width":70,"margin":10,"grade":"b","stretch":"giving","is_visible":true,"count":1},{"id":8,"name":"Strap","shape":"pointed","length":1000,"width":30,"margin":0,"grade":"b","stretch":"firm","is_visible":true,"count":1},{"id":9,"name":"Divider","shape":"pocket","length":240,"width":170,"margin":8,"grade":"c","stretch":"either","is_visible":false,"count":1}]},"pieces":[{"id":36,"piece":{"part":{"id":5,"name":"Flap","shape":"pocket","length":260,"width":190,"margin":8,"grade":"a","stretch":"either","is_visible":true,"count":1},"hide":2,"pose":{"at":{"x":2010,"y":890},"angle":90}},"shade":"cognac"},{"id":37,"piece":{"part":{"id":8,"name":"Strap","shape":"pointed","length":1000,"width":30,"margin":0,"grade":"b","stretch":"firm","is_visible":true,"count":1},"hide":2,"pose":{"at":{"x":1631,"y":1530},"angle":0}},"shade":"cognac"},{"id":38,"piece":{"part":{"id":7,"name":"Gusset","shape":"rectangle","length":580,"width":70,"margin":10,"grade":"b","stretch":"giving","is_visible":true,"count":1},"hide":2,"pose":{"at":{"x":2160,"y":920},"angle":90}},"shade":"cognac"},{"id":39,"piece":{"part":{"id":6,"name":"Panel","shape":"pocket","length":260,"width":200,"margin":10,"grade":"b","stretch":"either","is_visible":true,"count":2},"hide":1,"pose":{"at":{"x":2046,"y":735},"angle":0}},"shade":"cognac"},{"id":40,"piece":{"part":{"id":6,"name":"Panel","shape":"pocket","length":260,"width":200,"margin":10,"grade":"b","stretch":"either","is_visible":true,"count":2},"hide":2,"pose":{"at":{"x":2048,"y":1360},"angle":270}},"shade":"cognac"},{"id":41,"piece":{"part":{"id":9,"name":"Divider","shape":"pocket","length":240,"width":170,"margin":8,"grade":"c","stretch":"either","is_visible":false,"count":1},"hide":3,"pose":{"at":{"x":808,"y":1250},"angle":0}},"shade":"honey"}]},"number":2,"order":1,"customer":"Gulshan Leather House","date":"2027-01-08"},{"serial":10,"bag":{"style":{"id":2,"name":"Meghna satchel","look":"satchel","parts":[{"id":5,"name":"Flap","shape":"pocket","length":260,"width":190,"margin":8,"grade":"a","stretch":"either","is_visible":true,"count":1},{"id":6,"name":"Panel","shape":"pocket","length":260,"width":200,"margin":10,"grade":"b","stretch":"either","is_visible":true,"count":2},{"id":7,"name":"Gusset","shape":"rectangle","length":580,"width":70,"margin":10,"grade":"b","stretch":"giving","is_visible":true,"count":1},{"id":8,"name":"Strap","shape":"pointed","length":1000,"width":30,"margin":0,"grade":"b","stretch":"firm","is_visible":true,"count":1},{"id":9,"name":"Divider","shape":"pocket","length":240,"width":170,"margin":8,"grade":"c","stretch":"either","is_visible":false,"count":1}]},"pieces":[{"id":42,"piece":{"part":{"id":5,"name":"Flap","shape":"pocket","length":260,"width":190,"margin":8,"grade":"a","stretch":"either","is_visible":true,"count":1},"hide":3,"pose":{"at":{"x":1308,"y":870},"angle":0}},"shade":"honey"},{"id":43,"piece":{"part":{"id":8,"name":"Strap","shape":"pointed","length":1000,"width":30,"margin":0,"grade":"b","stretch":"firm","is_visible":true,"count":1},"hide":3,"pose":{"at":{"x":1396,"y":1450},"angle":0}},"shade":"honey"},{"id":44,"piece":{"part":{"id":7,"name":"Gusset","shape":"rectangle","length":580,"width":70,"margin":10,"grade":"b","stretch":"giving","is_visible":true,"count":1},"hide":3,"pose":{"at":{"x":1016,"y":1040},"angle":90}},"shade":"honey"},{"id":45,"piece":{"part":{"id":6,"name":"Panel","shape":"pocket","length":260,"width":200,"margin":10,"grade":"b","stretch":"either","is_visible":true,"count":2},"hide":3,"pose":{"at":{"x":2023,"y":735},"angle":0}},"shade":"honey"},{"id":46,"piece":{"part":{"id":6,"name":"Panel","shape":"pocket","length":260,"width":200,"margin":10,"grade":"b","stretch":"either","is_visible":true,"count":2},"hide":3,"pose":{"at":{"x":2110,"y":1360},"angle":90}},"shade":"honey"},{"id":47,"piece":{"part":{"id":9,"name":"Divider","shape":"pocket","length":240,"width":170,"margin":8,"grade":"c","stretch":"either","is_visible":false,"count":1},"hide":3,"pose":{"at":{"x":1027,"y":1565},"angle":0}},"shade":"honey"}]},"number":3,"order":1,"customer":"Gulshan Leather House","date":"2027-01-08"},{"serial":11,"bag":{"style":{"id":3,"name":"Teesta pouch","look":"pouch","parts":[{"id":10,"name":"Side","shape":"rounded","length":190,"width":120,"margin":8,"grade":"b","stretch":"either","is_visible":true,"count":2},{"id":11,"name":"Wrist loop","shape":"rectangle","length":300,"width":20,"margin":0,"grade":"b","stretch":"firm","is_visible":true,"count":1},{"id":12,"name":"Card slip","shape":"rectangle","length":100,"width":70,"margin":6,"grade":"c","stretch":"either","is_visible":false,"count":1}]},"pieces":[{"id":48,"piece":{"part":{"id":11,"name":"Wrist loop","shape":"rectangle","length":300,"width":20,"margin":0,"grade":"b","stretch":"firm","is_visible":true,"count":1},"hide":2,"pose":{"at":{"x":1012,"y":1360},"angle":0}},"shade":"cognac"},{"id":49,"piece":{"part":{"id":10,"name":"Side","shape":"rounded","length":190,"width":120,"margin":8,"grade":"b","stretch":"either","is_visible":true,"count":2},"hide":1,"pose":{"at":{"x":1849,"y":1485},"angle":0}},"shade":"cognac"},{"id":50,"piece":{"part":{"id":10,"name":"Side","shape":"rounded","length":190,"width":120,"margin":8,"grade":"b","stretch":"either","is_visible":true,"count":2},"hide":1,"pose":{"at":{"x":2057,"y":1490},"angle":0}},"shade":"cognac"},{"id":51,"piece":{"part":{"id":12,"name":"Card slip","shape":"rectangle","length":100,"width":70,"margin":6,"grade":"c","stretch":"either","is_visible":false,"count":1},"hide":3,"pose":{"at":{"x":886,"y":495},"angle":90}},"shade":"honey"}]},"number":2,"order":1,"customer":"Gulshan Leather House","date":"2027-01-08"},{"serial":12,"bag":{"style":{"id":3,"name":"Teesta pouch","look":"pouch","parts":[{"id":10,"name":"Side","shape":"rounded","length":190,"width":120,"margin":8,"grade":"b","stretch":"either","is_visible":true,"count":2},{"id":11,"name":"Wrist loop","shape":"rectangle","length":300,"width":20,"margin":0,"grade":"b","stretch":"firm","is_visible":true,"count":1},{"id":12,"name":"Card slip","shape":"rectangle","length":100,"width":70,"margin":6,"grade":"c","stretch":"either","is_visible":false,"count":1}]},"pieces":[{"id":52,"piece":{"part":{"id":11,"name":"Wrist loop","shape":"rectangle","length":300,"width":20,"margin":0,"grade":"b","stretch":"firm","is_visible":true,"count":1},"hide":2,"pose":{"at":{"x":1035,"y":1385},"angle":0}},"shade":"cognac"},{"id":53,"piece":{"part":{"id":10,"name":"Side","shape":"rounded","length":190,"width":120,"margin":8,"grade":"b","stretch":"either","is_visible":true,"count":2},"hide":2,"pose":{"at":{"x":1199,"y":815},"angle":0}},"shade":"cognac"},{"id":54,"piece":{"part":{"id":10,"name":"Side","shape":"rounded","length":190,"width":120,"margin":8,"grade":"b","stretch":"either","is_visible":true,"count":2},"hide":2,"pose":{"at":{"x":1267,"y":1300},"angle":0}},"shade":"cognac"},{"id":55,"piece":{"part":{"id":12,"name":"Card slip","shape":"rectangle","length":100,"width":70,"margin":6,"grade":"c","stretch":"either","is_visible":false,"count":1},"hide":2,"pose":{"at":{"x":887,"y":505},"angle":90}},"shade":"cognac"}]},"number":3,"order":1,"customer":"Gulshan Leather House","date":"2027-01-08"}],"highest_serial":12,"next_hide":5,"next_piece":56}