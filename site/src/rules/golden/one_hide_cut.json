{"stet_version":3,"hides":[[1,{"source":"Savar tannery, lot 41","shade":"cognac","grade":"a","stretch":90,"outline":[[631,1016],[620,981],[619,948],[628,919],[647,894],[676,872],[703,855],[729,844],[753,837],[776,836],[801,829],[827,816],[854,797],[883,772],[900,745],[906,716],[900,685],[883,651],[868,617],[855,581],[844,544],[835,506],[836,475],[847,450],[869,431],[900,418],[930,415],[958,422],[984,438],[1009,464],[1034,487],[1059,507],[1085,524],[1112,538],[1144,548],[1183,554],[1227,556],[1278,553],[1328,549],[1377,543],[1425,535],[1471,526],[1517,520],[1562,519],[1605,521],[1648,527],[1688,535],[1727,546],[1764,559],[1800,574],[1835,578],[1869,573],[1902,558],[1934,533],[1964,507],[1993,480],[2021,453],[2047,425],[2078,406],[2114,397],[2155,398],[2201,407],[2234,424],[2254,447],[2261,477],[2255,513],[2253,550],[2254,587],[2258,624],[2266,661],[2280,696],[2298,728],[2322,757],[2350,784],[2368,813],[2373,844],[2367,879],[2350,915],[2343,950],[2346,981],[2359,1010],[2382,1036],[2399,1059],[2410,1079],[2414,1095],[2411,1108],[2406,1123],[2397,1139],[2385,1158],[2369,1178],[2363,1203],[2365,1233],[2376,1269],[2395,1310],[2401,1349],[2392,1386],[2369,1421],[2332,1454],[2303,1488],[2283,1521],[2270,1555],[2266,1590],[2265,1623],[2267,1655],[2273,1686],[2282,1716],[2278,1743],[2261,1765],[2230,1784],[2187,1799],[2145,1805],[2104,1802],[2065,1791],[2027,1771],[1992,1749],[1960,1725],[1931,1699],[1905,1671],[1876,1653],[1843,1644],[1808,1645],[1768,1656],[1728,1666],[1688,1675],[1646,1683],[1604,1690],[1561,1693],[1517,1692],[1472,1688],[1427,1679],[1382,1671],[1336,1663],[1291,1656],[1245,1649],[1203,1648],[1164,1653],[1129,1663],[1097,1679],[1067,1697],[1037,1718],[1008,1742],[980,1768],[948,1786],[914,1795],[877,1795],[837,1786],[809,1771],[795,1750],[793,1724],[805,1691],[820,1656],[840,1618],[864,1577],[891,1534],[906,1496],[906,1462],[894,1434],[868,1410],[839,1392],[808,1380],[774,1372],[737,1370],[704,1364],[675,1352],[650,1336],[628,1315],[614,1289],[607,1260],[607,1226],[615,1188],[622,1155],[628,1129],[634,1108],[639,1093],[640,1073],[638,1047]],"marks":[{"kind":{"zone":"b"},"area":[[893,522],[992,545],[1069,587],[1125,649],[1160,729],[1174,828],[1179,922],[1177,1010],[1167,1092],[1149,1169],[1139,1247],[1137,1328],[1142,1410],[1156,1494],[1139,1563],[1092,1616],[1014,1655],[906,1678],[825,1618],[771,1477],[744,1253],[744,947],[769,723],[818,582]]},{"kind":{"zone":"c"},"area":[[578,714],[659,721],[724,750],[773,800],[807,871],[825,962],[835,1054],[837,1146],[832,1238],[818,1330],[787,1400],[737,1450],[670,1479],[584,1486],[520,1442],[477,1347],[456,1199],[456,1001],[476,853],[517,758]]},{"kind":{"zone":"b"},"area":[[1028,796],[1145,777],[1266,763],[1392,756],[1523,754],[1658,758],[1802,759],[1955,757],[2117,752],[2288,744],[2411,718],[2488,672],[2517,607],[2499,522],[2384,461],[2173,423],[1865,408],[1460,415],[1156,446],[953,499],[852,576],[852,675],[881,745],[940,785]]},{"kind":{"zone":"c"},"area":[[825,675],[951,668],[1074,660],[1193,652],[1309,645],[1421,637],[1534,632],[1646,630],[1759,631],[1871,635],[1985,635],[2100,631],[2216,624],[2333,612],[2414,580],[2459,526],[2468,452],[2441,356],[2310,284],[2076,237],[1739,213],[1298,213],[967,242],[746,302],[636,390],[636,509],[668,596],[731,652]]},{"kind":{"stretchy":50},"area":[[803,639],[866,658],[926,667],[985,665],[1041,652],[1095,630],[1127,592],[1136,541],[1122,475],[1086,394],[1037,336],[974,300],[897,285],[807,293],[742,318],[701,360],[686,419],[695,496],[717,558],[753,606]]},{"kind":{"stretchy":130},"area":[[1932,607],[2004,614],[2075,615],[2145,609],[2213,597],[2281,578],[2330,546],[2362,502],[2375,446],[2371,377],[2343,325],[2291,291],[2216,274],[2117,274],[2033,294],[1966,334],[1914,394],[1878,475],[1869,537],[1887,581]]},{"kind":{"zone":"b"},"area":[[1028,1404],[1145,1423],[1266,1437],[1392,1444],[1523,1446],[1658,1442],[1802,1441],[1955,1443],[2117,1448],[2288,1456],[2411,1483],[2488,1528],[2517,1593],[2499,1678],[2384,1739],[2173,1777],[1865,1792],[1460,1785],[1156,1754],[953,1701],[852,1624],[852,1525],[881,1455],[940,1415]]},{"kind":{"zone":"c"},"area":[[825,1525],[951,1532],[1074,1540],[1193,1548],[1309,1555],[1421,1563],[1534,1568],[1646,1570],[1759,1569],[1871,1565],[1985,1565],[2100,1569],[2216,1576],[2333,1588],[2414,1620],[2459,1674],[2468,1748],[2441,1844],[2310,1916],[2076,1963],[1739,1987],[1298,1987],[967,1958],[746,1898],[636,1810],[636,1691],[668,1604],[731,1548]]},{"kind":{"stretchy":130},"area":[[803,1561],[866,1542],[926,1533],[985,1535],[1041,1548],[1095,1570],[1127,1608],[1136,1659],[1122,1725],[1086,1806],[1037,1864],[974,1900],[897,1915],[807,1907],[742,1882],[701,1840],[686,1781],[695,1704],[717,1642],[753,1594]]},{"kind":{"stretchy":50},"area":[[1932,1593],[2004,1586],[2075,1585],[2145,1591],[2213,1603],[2281,1622],[2330,1654],[2362,1698],[2375,1754],[2371,1823],[2343,1875],[2291,1909],[2216,1926],[2117,1926],[2033,1906],[1966,1866],[1914,1806],[1878,1725],[1869,1663],[1887,1619]]},{"kind":"blemish","area":[[1678,1247],[1682,1247],[1688,1250],[1792,1309],[1794,1312],[1794,1317],[1791,1320],[1785,1320],[1679,1260],[1674,1255],[1674,1251]]},{"kind":"blemish","area":[[2218,849],[2258,849],[2261,851],[2263,855],[2279,896],[2280,903],[2261,936],[2258,938],[2218,938],[2215,936],[2213,932],[2197,891],[2196,883],[2213,854]]},{"kind":"blemish","area":[[1353,1293],[1359,1293],[1361,1295],[1362,1301],[1360,1304],[1354,1305],[1351,1303],[1350,1297]]},{"kind":"blemish","area":[[1389,1339],[1395,1339],[1398,1342],[1398,1347],[1396,1350],[1390,1351],[1387,1349],[1386,1342]]},{"kind":"hole","area":[[1623,1584],[1629,1584],[1645,1597],[1649,1601],[1650,1607],[1648,1610],[1616,1624],[1611,1626],[1605,1626],[1585,1609],[1584,1603],[1587,1599]]}],"is_put_away":false}],[2,{"source":"Savar tannery, lot 41","shade":"cognac","grade":"a","stretch":90,"outline":[[603,1028],[595,994],[597,962],[610,933],[634,906],[667,881],[700,861],[733,846],[765,837],[795,833],[823,825],[847,812],[868,796],[886,775],[895,749],[895,717],[888,680],[871,637],[857,598],[844,563],[832,532],[823,504],[825,478],[840,451],[868,426],[908,400],[945,391],[979,397],[1009,419],[1037,457],[1063,489],[1088,516],[1112,537],[1135,552],[1163,562],[1195,566],[1230,565],[1270,558],[1312,552],[1356,546],[1401,540],[1448,535],[1496,532],[1545,532],[1595,535],[1646,542],[1692,547],[1732,552],[1768,556],[1798,560],[1828,558],[1858,549],[1888,535],[1917,514],[1949,491],[1982,465],[2017,437],[2053,405],[2092,385],[2134,377],[2178,381],[2225,395],[2255,416],[2268,443],[2265,476],[2245,515],[2233,552],[2230,588],[2234,624],[2247,658],[2265,689],[2287,719],[2314,747],[2346,772],[2368,803],[2380,839],[2382,881],[2375,927],[2372,967],[2373,1000],[2380,1027],[2390,1046],[2400,1065],[2409,1083],[2417,1100],[2424,1115],[2424,1131],[2418,1147],[2404,1163],[2385,1180],[2372,1204],[2365,1235],[2366,1274],[2374,1321],[2373,1363],[2363,1401],[2343,1433],[2314,1461],[2289,1489],[2268,1517],[2251,1546],[2238,1574],[2230,1604],[2228,1636],[2232,1670],[2242,1706],[2240,1738],[2226,1766],[2200,1790],[2163,1811],[2126,1818],[2092,1812],[2058,1794],[2026,1762],[1994,1734],[1961,1708],[1929,1687],[1897,1668],[1864,1655],[1832,1646],[1800,1642],[1768,1644],[1733,1647],[1696,1652],[1656,1659],[1613,1668],[1569,1672],[1526,1671],[1483,1665],[1439,1653],[1396,1642],[1352,1632],[1309,1622],[1266,1613],[1225,1612],[1187,1618],[1151,1630],[1117,1651],[1083,1674],[1049,1702],[1016,1732],[983,1766],[950,1788],[916,1797],[882,1794],[847,1779],[823,1759],[811,1735],[810,1707],[820,1674],[832,1638],[848,1599],[867,1558],[888,1513],[899,1473],[901,1438],[893,1407],[875,1380],[852,1362],[825,1351],[793,1348],[757,1352],[723,1350],[693,1341],[665,1325],[641,1302],[626,1277],[621,1250],[625,1221],[639,1190],[646,1163],[648,1139],[643,1120],[631,1104],[621,1083],[611,1058]],"marks":[{"kind":{"zone":"b"},"area":[[893,522],[992,545],[1069,587],[1125,649],[1160,729],[1174,828],[1179,922],[1177,1010],[1167,1092],[1149,1169],[1139,1247],[1137,1328],[1142,1410],[1156,1494],[1139,1563],[1092,1616],[1014,1655],[906,1678],[825,1618],[771,1477],[744,1253],[744,947],[769,723],[818,582]]},{"kind":{"zone":"c"},"area":[[578,714],[659,721],[724,750],[773,800],[807,871],[825,962],[835,1054],[837,1146],[832,1238],[818,1330],[787,1400],[737,1450],[670,1479],[584,1486],[520,1442],[477,1347],[456,1199],[456,1001],[476,853],[517,758]]},{"kind":{"zone":"b"},"area":[[1028,796],[1145,777],[1266,763],[1392,756],[1523,754],[1658,758],[1802,759],[1955,757],[2117,752],[2288,744],[2411,718],[2488,672],[2517,607],[2499,522],[2384,461],[2173,423],[1865,408],[1460,415],[1156,446],[953,499],[852,576],[852,675],[881,745],[940,785]]},{"kind":{"zone":"c"},"area":[[825,675],[951,668],[1074,660],[1193,652],[1309,645],[1421,637],[1534,632],[1646,630],[1759,631],[1871,635],[1985,635],[2100,631],[2216,624],[2333,612],[2414,580],[2459,526],[2468,452],[2441,356],[2310,284],[2076,237],[1739,213],[1298,213],[967,242],[746,302],[636,390],[636,509],[668,596],[731,652]]},{"kind":{"stretchy":50},"area":[[803,639],[866,658],[926,667],[985,665],[1041,652],[1095,630],[1127,592],[1136,541],[1122,475],[1086,394],[1037,336],[974,300],[897,285],[807,293],[742,318],[701,360],[686,419],[695,496],[717,558],[753,606]]},{"kind":{"stretchy":130},"area":[[1932,607],[2004,614],[2075,615],[2145,609],[2213,597],[2281,578],[2330,546],[2362,502],[2375,446],[2371,377],[2343,325],[2291,291],[2216,274],[2117,274],[2033,294],[1966,334],[1914,394],[1878,475],[1869,537],[1887,581]]},{"kind":{"zone":"b"},"area":[[1028,1404],[1145,1423],[1266,1437],[1392,1444],[1523,1446],[1658,1442],[1802,1441],[1955,1443],[2117,1448],[2288,1456],[2411,1483],[2488,1528],[2517,1593],[2499,1678],[2384,1739],[2173,1777],[1865,1792],[1460,1785],[1156,1754],[953,1701],[852,1624],[852,1525],[881,1455],[940,1415]]},{"kind":{"zone":"c"},"area":[[825,1525],[951,1532],[1074,1540],[1193,1548],[1309,1555],[1421,1563],[1534,1568],[1646,1570],[1759,1569],[1871,1565],[1985,1565],[2100,1569],[2216,1576],[2333,1588],[2414,1620],[2459,1674],[2468,1748],[2441,1844],[2310,1916],[2076,1963],[1739,1987],[1298,1987],[967,1958],[746,1898],[636,1810],[636,1691],[668,1604],[731,1548]]},{"kind":{"stretchy":130},"area":[[803,1561],[866,1542],[926,1533],[985,1535],[1041,1548],[1095,1570],[1127,1608],[1136,1659],[1122,1725],[1086,1806],[1037,1864],[974,1900],[897,1915],[807,1907],[742,1882],[701,1840],[686,1781],[695,1704],[717,1642],[753,1594]]},{"kind":{"stretchy":50},"area":[[1932,1593],[2004,1586],[2075,1585],[2145,1591],[2213,1603],[2281,1622],[2330,1654],[2362,1698],[2375,1754],[2371,1823],[2343,1875],[2291,1909],[2216,1926],[2117,1926],[2033,1906],[1966,1866],[1914,1806],[1878,1725],[1869,1663],[1887,1619]]},{"kind":"blemish","area":[[1461,819],[1467,819],[1470,822],[1478,837],[1542,960],[1542,965],[1539,968],[1533,968],[1530,965],[1521,948],[1458,827],[1458,822]]},{"kind":"blemish","area":[[2181,1278],[2187,1278],[2190,1281],[2189,1288],[2185,1290],[2179,1288],[2178,1281]]},{"kind":"hole","area":[[957,1186],[963,1186],[1000,1202],[1002,1205],[1001,1211],[999,1213],[993,1213],[956,1197],[954,1194],[954,1189]]}],"is_put_away":false}],[3,{"source":"Savar tannery, lot 38","shade":"honey","grade":"a","stretch":90,"outline":[[623,1022],[608,987],[604,955],[611,927],[629,902],[659,882],[689,866],[718,856],[747,850],[775,850],[804,842],[832,825],[860,801],[888,768],[904,735],[909,702],[903,670],[884,637],[867,604],[852,571],[838,538],[825,504],[825,473],[836,445],[861,420],[897,397],[931,388],[961,392],[988,409],[1012,440],[1039,469],[1069,497],[1104,525],[1141,550],[1180,567],[1219,575],[1259,575],[1300,565],[1342,554],[1384,543],[1427,530],[1471,518],[1517,512],[1564,515],[1613,526],[1663,544],[1709,559],[1750,572],[1786,581],[1818,588],[1847,585],[1873,573],[1897,551],[1919,519],[1943,490],[1971,463],[2001,438],[2035,415],[2073,401],[2115,393],[2161,394],[2211,402],[2247,419],[2270,446],[2278,482],[2272,528],[2269,569],[2270,606],[2273,638],[2280,665],[2291,692],[2307,720],[2327,748],[2351,776],[2366,808],[2371,843],[2368,883],[2355,926],[2350,964],[2353,996],[2364,1022],[2383,1041],[2398,1060],[2409,1076],[2416,1092],[2419,1105],[2417,1120],[2409,1135],[2397,1152],[2379,1170],[2368,1195],[2365,1228],[2369,1269],[2380,1317],[2380,1361],[2370,1399],[2348,1433],[2315,1461],[2289,1489],[2270,1516],[2257,1544],[2252,1570],[2250,1601],[2254,1635],[2262,1674],[2275,1716],[2271,1752],[2252,1781],[2216,1805],[2164,1822],[2119,1827],[2079,1821],[2044,1804],[2016,1775],[1988,1747],[1960,1720],[1933,1694],[1906,1669],[1877,1651],[1848,1640],[1818,1637],[1787,1641],[1751,1645],[1709,1648],[1662,1652],[1610,1654],[1559,1657],[1510,1659],[1462,1661],[1415,1663],[1371,1661],[1330,1655],[1290,1647],[1252,1635],[1215,1632],[1178,1638],[1141,1653],[1105,1678],[1070,1703],[1037,1730],[1006,1758],[976,1787],[947,1804],[918,1808],[889,1800],[861,1780],[841,1756],[830,1729],[827,1698],[833,1664],[843,1630],[855,1594],[871,1557],[890,1519],[899,1484],[896,1451],[884,1419],[860,1390],[836,1369],[810,1354],[783,1348],[754,1348],[725,1344],[696,1334],[667,1319],[638,1300],[619,1277],[609,1251],[609,1222],[618,1190],[626,1162],[633,1138],[638,1117],[641,1101],[640,1079],[634,1053]],"marks":[{"kind":{"zone":"b"},"area":[[893,522],[992,545],[1069,587],[1125,649],[1160,729],[1174,828],[1179,922],[1177,1010],[1167,1092],[1149,1169],[1139,1247],[1137,1328],[1142,1410],[1156,1494],[1139,1563],[1092,1616],[1014,1655],[906,1678],[825,1618],[771,1477],[744,1253],[744,947],[769,723],[818,582]]},{"kind":{"zone":"c"},"area":[[578,714],[659,721],[724,750],[773,800],[807,871],[825,962],[835,1054],[837,1146],[832,1238],[818,1330],[787,1400],[737,1450],[670,1479],[584,1486],[520,1442],[477,1347],[456,1199],[456,1001],[476,853],[517,758]]},{"kind":{"zone":"b"},"area":[[1028,796],[1145,777],[1266,763],[1392,756],[1523,754],[1658,758],[1802,759],[1955,757],[2117,752],[2288,744],[2411,718],[2488,672],[2517,607],[2499,522],[2384,461],[2173,423],[1865,408],[1460,415],[1156,446],[953,499],[852,576],[852,675],[881,745],[940,785]]},{"kind":{"zone":"c"},"area":[[825,675],[951,668],[1074,660],[1193,652],[1309,645],[1421,637],[1534,632],[1646,630],[1759,631],[1871,635],[1985,635],[2100,631],[2216,624],[2333,612],[2414,580],[2459,526],[2468,452],[2441,356],[2310,284],[2076,237],[1739,213],[1298,213],[967,242],[746,302],[636,390],[636,509],[668,596],[731,652]]},{"kind":{"stretchy":50},"area":[[803,639],[866,658],[926,667],[985,665],[1041,652],[1095,630],[1127,592],[1136,541],[1122,475],[1086,394],[1037,336],[974,300],[897,285],[807,293],[742,318],[701,360],[686,419],[695,496],[717,558],[753,606]]},{"kind":{"stretchy":130},"area":[[1932,607],[2004,614],[2075,615],[2145,609],[2213,597],[2281,578],[2330,546],[2362,502],[2375,446],[2371,377],[2343,325],[2291,291],[2216,274],[2117,274],[2033,294],[1966,334],[1914,394],[1878,475],[1869,537],[1887,581]]},{"kind":{"zone":"b"},"area":[[1028,1404],[1145,1423],[1266,1437],[1392,1444],[1523,1446],[1658,1442],[1802,1441],[1955,1443],[2117,1448],[2288,1456],[2411,1483],[2488,1528],[2517,1593],[2499,1678],[2384,1739],[2173,1777],[1865,1792],[1460,1785],[1156,1754],[953,1701],[852,1624],[852,1525],[881,1455],[940,1415]]},{"kind":{"zone":"c"},"area":[[825,1525],[951,1532],[1074,1540],[1193,1548],[1309,1555],[1421,1563],[1534,1568],[1646,1570],[1759,1569],[1871,1565],[1985,1565],[2100,1569],[2216,1576],[2333,1588],[2414,1620],[2459,1674],[2468,1748],[2441,1844],[2310,1916],[2076,1963],[1739,1987],[1298,1987],[967,1958],[746,1898],[636,1810],[636,1691],[668,1604],[731,1548]]},{"kind":{"stretchy":130},"area":[[803,1561],[866,1542],[926,1533],[985,1535],[1041,1548],[1095,1570],[1127,1608],[1136,1659],[1122,1725],[1086,1806],[1037,1864],[974,1900],[897,1915],[807,1907],[742,1882],[701,1840],[686,1781],[695,1704],[717,1642],[753,1594]]},{"kind":{"stretchy":50},"area":[[1932,1593],[2004,1586],[2075,1585],[2145,1591],[2213,1603],[2281,1622],[2330,1654],[2362,1698],[2375,1754],[2371,1823],[2343,1875],[2291,1909],[2216,1926],[2117,1926],[2033,1906],[1966,1866],[1914,1806],[1878,1725],[1869,1663],[1887,1619]]},{"kind":"blemish","area":[[1857,1339],[1869,1340],[2005,1369],[2009,1371],[2010,1378],[2007,1381],[1999,1381],[1858,1351],[1854,1347],[1854,1342]]},{"kind":"blemish","area":[[1246,1002],[1250,1002],[1254,1006],[1254,1011],[1251,1014],[1245,1014],[1242,1011],[1242,1006]]},{"kind":"hole","area":[[1463,604],[1503,620],[1506,623],[1505,630],[1502,632],[1498,632],[1461,616],[1458,613],[1458,608]]}],"is_put_away":false}],[4,{"source":"Kushtia goat, lot 7","shade":"olive","grade":"a","stretch":90,"outline":[[1007,1067],[1004,1049],[1004,1032],[1009,1017],[1018,1003],[1032,990],[1047,981],[1063,974],[1081,970],[1100,968],[1117,963],[1130,954],[1139,941],[1146,924],[1149,908],[1147,891],[1141,874],[1131,857],[1123,840],[1117,821],[1114,801],[1112,781],[1116,763],[1127,748],[1143,736],[1164,726],[1185,723],[1203,725],[1220,734],[1235,749],[1251,764],[1266,777],[1282,791],[1298,803],[1316,811],[1336,814],[1357,811],[1379,804],[1403,798],[1428,794],[1453,791],[1480,790],[1507,790],[1534,791],[1560,793],[1587,796],[1611,801],[1632,806],[1651,813],[1666,821],[1683,821],[1700,815],[1718,803],[1736,783],[1755,765],[1775,750],[1794,737],[1815,726],[1835,720],[1854,717],[1873,719],[1891,726],[1905,736],[1913,751],[1917,770],[1916,794],[1918,815],[1922,835],[1929,851],[1938,866],[1948,881],[1958,897],[1969,913],[1980,929],[1986,947],[1987,965],[1982,985],[1972,1005],[1968,1025],[1968,1042],[1974,1058],[1985,1072],[1994,1085],[2001,1096],[2007,1106],[2011,1115],[2011,1123],[2006,1130],[1998,1138],[1985,1145],[1976,1156],[1972,1171],[1973,1190],[1978,1213],[1980,1235],[1977,1255],[1972,1274],[1962,1291],[1953,1308],[1944,1325],[1935,1341],[1927,1357],[1921,1374],[1917,1393],[1916,1414],[1917,1436],[1913,1453],[1904,1466],[1889,1474],[1870,1477],[1850,1476],[1829,1470],[1808,1460],[1787,1446],[1768,1432],[1751,1418],[1738,1404],[1728,1389],[1715,1380],[1699,1375],[1681,1376],[1661,1382],[1638,1387],[1614,1392],[1589,1397],[1561,1401],[1533,1404],[1505,1406],[1478,1407],[1450,1406],[1423,1405],[1396,1401],[1371,1396],[1346,1389],[1325,1386],[1308,1388],[1294,1393],[1284,1403],[1272,1415],[1258,1429],[1243,1445],[1226,1465],[1207,1476],[1188,1479],[1167,1473],[1145,1460],[1130,1446],[1121,1430],[1120,1413],[1125,1395],[1133,1377],[1142,1360],[1152,1345],[1164,1330],[1170,1314],[1168,1297],[1160,1280],[1146,1261],[1131,1247],[1117,1236],[1104,1228],[1090,1225],[1077,1221],[1062,1216],[1046,1212],[1030,1207],[1019,1198],[1014,1184],[1014,1166],[1019,1143],[1022,1125],[1023,1112],[1022,1104],[1018,1100],[1015,1092],[1011,1081]],"marks":[{"kind":{"zone":"b"},"area":[[1163,790],[1218,803],[1261,825],[1292,858],[1311,901],[1319,954],[1322,1005],[1321,1052],[1315,1096],[1305,1137],[1299,1179],[1298,1222],[1301,1266],[1309,1311],[1299,1348],[1273,1377],[1230,1397],[1170,1410],[1125,1378],[1095,1302],[1080,1182],[1080,1018],[1094,898],[1121,822]]},{"kind":{"zone":"c"},"area":[[988,893],[1033,897],[1069,912],[1096,939],[1115,977],[1125,1026],[1131,1075],[1132,1125],[1129,1174],[1121,1223],[1104,1261],[1076,1288],[1039,1303],[991,1307],[956,1283],[932,1232],[920,1153],[920,1047],[931,968],[954,917]]},{"kind":{"zone":"b"},"area":[[1238,937],[1303,927],[1370,920],[1440,916],[1513,914],[1588,917],[1668,917],[1753,916],[1843,913],[1938,909],[2006,895],[2049,870],[2065,836],[2055,790],[1991,758],[1874,737],[1703,729],[1478,733],[1309,749],[1196,778],[1140,819],[1140,872],[1156,910],[1189,931]]},{"kind":{"zone":"c"},"area":[[1125,872],[1195,868],[1263,864],[1329,860],[1394,856],[1456,852],[1519,849],[1581,848],[1644,849],[1706,851],[1769,851],[1833,849],[1898,845],[1963,839],[2008,821],[2033,793],[2038,753],[2023,701],[1950,663],[1820,637],[1633,624],[1388,624],[1204,640],[1081,672],[1020,720],[1020,783],[1038,830],[1073,860]]},{"kind":{"stretchy":50},"area":[[1113,853],[1148,863],[1181,868],[1214,867],[1245,860],[1275,848],[1293,828],[1298,800],[1290,765],[1270,722],[1243,691],[1208,671],[1165,663],[1115,667],[1079,681],[1056,703],[1048,735],[1053,776],[1065,809],[1085,835]]},{"kind":{"stretchy":130},"area":[[1740,836],[1780,840],[1819,840],[1858,837],[1896,830],[1934,820],[1961,803],[1979,780],[1986,749],[1984,713],[1968,685],[1939,666],[1898,657],[1843,657],[1796,668],[1759,689],[1730,722],[1710,765],[1705,798],[1715,822]]},{"kind":{"zone":"b"},"area":[[1238,1263],[1303,1273],[1370,1280],[1440,1285],[1513,1286],[1588,1283],[1668,1283],[1753,1284],[1843,1287],[1938,1291],[2006,1305],[2049,1330],[2065,1364],[2055,1410],[1991,1442],[1874,1463],[1703,1471],[1478,1467],[1309,1451],[1196,1422],[1140,1381],[1140,1328],[1156,1290],[1189,1269]]},{"kind":{"zone":"c"},"area":[[1125,1328],[1195,1332],[1263,1336],[1329,1340],[1394,1344],[1456,1348],[1519,1351],[1581,1352],[1644,1351],[1706,1349],[1769,1349],[1833,1351],[1898,1355],[1963,1361],[2008,1379],[2033,1407],[2038,1447],[2023,1499],[1950,1537],[1820,1563],[1633,1576],[1388,1576],[1204,1560],[1081,1528],[1020,1480],[1020,1417],[1038,1370],[1073,1340]]},{"kind":{"stretchy":130},"area":[[1113,1347],[1148,1337],[1181,1332],[1214,1333],[1245,1340],[1275,1352],[1293,1372],[1298,1400],[1290,1435],[1270,1478],[1243,1509],[1208,1529],[1165,1537],[1115,1533],[1079,1519],[1056,1497],[1048,1465],[1053,1424],[1065,1391],[1085,1365]]},{"kind":{"stretchy":50},"area":[[1740,1364],[1780,1360],[1819,1360],[1858,1363],[1896,1370],[1934,1380],[1961,1397],[1979,1420],[1986,1451],[1984,1487],[1968,1515],[1939,1534],[1898,1543],[1843,1543],[1796,1532],[1759,1511],[1730,1478],[1710,1435],[1705,1402],[1715,1378]]},{"kind":"blemish","area":[[1819,1192],[1825,1194],[1826,1201],[1783,1237],[1777,1237],[1774,1234],[1775,1227]]}],"is_put_away":false}]],"styles":[{"id":1,"name":"Padma tote","look":"tote","parts":[{"id":1,"name":"Body","shape":"tapered","length":380,"width":300,"margin":12,"grade":"a","stretch":"firm","is_visible":true,"count":2},{"id":2,"name":"Base","shape":"rounded","length":310,"width":120,"margin":12,"grade":"b","stretch":"either","is_visible":true,"count":1},{"id":3,"name":"Handle","shape":"pointed","length":560,"width":30,"margin":0,"grade":"b","stretch":"firm","is_visible":true,"count":2},{"id":4,"name":"Inner pocket","shape":"pocket","length":200,"width":140,"margin":8,"grade":"c","stretch":"either","is_visible":false,"count":1}]},{"id":2,"name":"Meghna satchel","look":"satchel","parts":[{"id":5,"name":"Flap","shape":"pocket","length":260,"width":190,"margin":8,"grade":"a","stretch":"either","is_visible":true,"count":1},{"id":6,"name":"Panel","shape":"pocket","length":260,"width":200,"margin":10,"grade":"b","stretch":"either","is_visible":true,"count":2},{"id":7,"name":"Gusset","shape":"rectangle","length":580,"width":70,"margin":10,"grade":"b","stretch":"giving","is_visible":true,"count":1},{"id":8,"name":"Strap","shape":"pointed","length":1000,"width":30,"margin":0,"grade":"b","stretch":"firm","is_visible":true,"count":1},{"id":9,"name":"Divider","shape":"pocket","length":240,"width":170,"margin":8,"grade":"c","stretch":"either","is_visible":false,"count":1}]},{"id":3,"name":"Teesta pouch","look":"pouch","parts":[{"id":10,"name":"Side","shape":"rounded","length":190,"width":120,"margin":8,"grade":"b","stretch":"either","is_visible":true,"count":2},{"id":11,"name":"Wrist loop","shape":"rectangle","length":300,"width":20,"margin":0,"grade":"b","stretch":"firm","is_visible":true,"count":1},{"id":12,"name":"Card slip","shape":"rectangle","length":100,"width":70,"margin":6,"grade":"c","stretch":"either","is_visible":false,"count":1}]}],"order":{"number":1,"customer":"Gulshan Leather House","quantities":[[1,4],[2,3],[3,3]]},"pieces":[[1,{"part":{"id":10,"name":"Side","shape":"rounded","length":190,"width":120,"margin":8,"grade":"b","stretch":"either","is_visible":true,"count":2},"hide":4,"pose":{"at":{"x":1420,"y":1030},"angle":0}}],[2,{"part":{"id":10,"name":"Side","shape":"rounded","length":190,"width":120,"margin":8,"grade":"b","stretch":"either","is_visible":true,"count":2},"hide":4,"pose":{"at":{"x":1420,"y":1170},"angle":0}}],[3,{"part":{"id":11,"name":"Wrist loop","shape":"rectangle","length":300,"width":20,"margin":0,"grade":"b","stretch":"firm","is_visible":true,"count":1},"hide":4,"pose":{"at":{"x":1470,"y":945},"angle":0}}],[4,{"part":{"id":12,"name":"Card slip","shape":"rectangle","length":100,"width":70,"margin":6,"grade":"c","stretch":"either","is_visible":false,"count":1},"hide":4,"pose":{"at":{"x":1200,"y":1100},"angle":90}}],[5,{"part":{"id":1,"name":"Body","shape":"tapered","length":380,"width":300,"margin":12,"grade":"a","stretch":"firm","is_visible":true,"count":2},"hide":1,"pose":{"at":{"x":1359,"y":925},"angle":0}}],[6,{"part":{"id":1,"name":"Body","shape":"tapered","length":380,"width":300,"margin":12,"grade":"a","stretch":"firm","is_visible":true,"count":2},"hide":1,"pose":{"at":{"x":1734,"y":910},"angle":180}}],[7,{"part":{"id":2,"name":"Base","shape":"rounded","length":310,"width":120,"margin":12,"grade":"b","stretch":"either","is_visible":true,"count":1},"hide":1,"pose":{"at":{"x":896,"y":975},"angle":90}}],[8,{"part":{"id":4,"name":"Inner pocket","shape":"pocket","length":200,"width":140,"margin":8,"grade":"c","stretch":"either","is_visible":false,"count":1},"hide":1,"pose":{"at":{"x":715,"y":985},"angle":90}}],[9,{"part":{"id":3,"name":"Handle","shape":"pointed","length":560,"width":30,"margin":0,"grade":"b","stretch":"firm","is_visible":true,"count":2},"hide":1,"pose":{"at":{"x":1181,"y":685},"angle":0}}],[10,{"part":{"id":3,"name":"Handle","shape":"pointed","length":560,"width":30,"margin":0,"grade":"b","stretch":"firm","is_visible":true,"count":2},"hide":1,"pose":{"at":{"x":1186,"y":720},"angle":0}}],[11,{"part":{"id":1,"name":"Body","shape":"tapered","length":380,"width":300,"margin":12,"grade":"a","stretch":"firm","is_visible":true,"count":2},"hide":1,"pose":{"at":{"x":1959,"y":1240},"angle":0}}],[12,{"part":{"id":5,"name":"Flap","shape":"pocket","length":260,"width":190,"margin":8,"grade":"a","stretch":"either","is_visible":true,"count":1},"hide":1,"pose":{"at":{"x":1585,"y":1250},"angle":0}}],[13,{"part":{"id":1,"name":"Body","shape":"tapered","length":380,"width":300,"margin":12,"grade":"a","stretch":"firm","is_visible":true,"count":2},"hide":2,"pose":{"at":{"x":1344,"y":1065},"angle":180}}],[14,{"part":{"id":3,"name":"Handle","shape":"pointed","length":560,"width":30,"margin":0,"grade":"b","stretch":"firm","is_visible":true,"count":2},"hide":2,"pose":{"at":{"x":1171,"y":690},"angle":0}}],[15,{"part":{"id":3,"name":"Handle","shape":"pointed","length":560,"width":30,"margin":0,"grade":"b","stretch":"firm","is_visible":true,"count":2},"hide":2,"pose":{"at":{"x":1175,"y":725},"angle":0}}],[16,{"part":{"id":2,"name":"Base","shape":"rounded","length":310,"width":120,"margin":12,"grade":"b","stretch":"either","is_visible":true,"count":1},"hide":2,"pose":{"at":{"x":897,"y":985},"angle":90}}],[17,{"part":{"id":4,"name":"Inner pocket","shape":"pocket","length":200,"width":140,"margin":8,"grade":"c","stretch":"either","is_visible":false,"count":1},"hide":2,"pose":{"at":{"x":694,"y":1005},"angle":90}}],[18,{"part":{"id":1,"name":"Body","shape":"tapered","length":380,"width":300,"margin":12,"grade":"a","stretch":"firm","is_visible":true,"count":2},"hide":2,"pose":{"at":{"x":1710,"y":910},"angle":0}}],[19,{"part":{"id":1,"name":"Body","shape":"tapered","length":380,"width":300,"margin":12,"grade":"a","stretch":"firm","is_visible":true,"count":2},"hide":2,"pose":{"at":{"x":1733,"y":1240},"angle":180}}],[20,{"part":{"id":3,"name":"Handle","shape":"pointed","length":560,"width":30,"margin":0,"grade":"b","stretch":"firm","is_visible":true,"count":2},"hide":2,"pose":{"at":{"x":1181,"y":1450},"angle":0}}],[21,{"part":{"id":3,"name":"Handle","shape":"pointed","length":560,"width":30,"margin":0,"grade":"b","stretch":"firm","is_visible":true,"count":2},"hide":1,"pose":{"at":{"x":1183,"y":1450},"angle":0}}],[22,{"part":{"id":2,"name":"Base","shape":"rounded","length":310,"width":120,"margin":12,"grade":"b","stretch":"either","is_visible":true,"count":1},"hide":1,"pose":{"at":{"x":1042,"y":910},"angle":90}}],[23,{"part":{"id":4,"name":"Inner pocket","shape":"pocket","length":200,"width":140,"margin":8,"grade":"c","stretch":"either","is_visible":false,"count":1},"hide":1,"pose":{"at":{"x":702,"y":1205},"angle":90}}],[24,{"part":{"id":1,"name":"Body","shape":"tapered","length":380,"width":300,"margin":12,"grade":"a","stretch":"firm","is_visible":true,"count":2},"hide":3,"pose":{"at":{"x":1333,"y":1165},"angle":180}}],[25,{"part":{"id":1,"name":"Body","shape":"tapered","length":380,"width":300,"margin":12,"grade":"a","stretch":"firm","is_visible":true,"count":2},"hide":3,"pose":{"at":{"x":1678,"y":910},"angle":0}}],[26,{"part":{"id":3,"name":"Handle","shape":"pointed","length":560,"width":30,"margin":0,"grade":"b","stretch":"firm","is_visible":true,"count":2},"hide":3,"pose":{"at":{"x":1187,"y":685},"angle":0}}],[27,{"part":{"id":3,"name":"Handle","shape":"pointed","length":560,"width":30,"margin":0,"grade":"b","stretch":"firm","is_visible":true,"count":2},"hide":3,"pose":{"at":{"x":1187,"y":720},"angle":0}}],[28,{"part":{"id":2,"name":"Base","shape":"rounded","length":310,"width":120,"margin":12,"grade":"b","stretch":"either","is_visible":true,"count":1},"hide":3,"pose":{"at":{"x":897,"y":985},"angle":90}}],[29,{"part":{"id":4,"name":"Inner pocket","shape":"pocket","length":200,"width":140,"margin":8,"grade":"c","stretch":"either","is_visible":false,"count":1},"hide":3,"pose":{"at":{"x":711,"y":985},"angle":90}}],[30,{"part":{"id":5,"name":"Flap","shape":"pocket","length":260,"width":190,"margin":8,"grade":"a","stretch":"either","is_visible":true,"count":1},"hide":1,"pose":{"at":{"x":1247,"y":1230},"angle":90}}],[31,{"part":{"id":8,"name":"Strap","shape":"pointed","length":1000,"width":30,"margin":0,"grade":"b","stretch":"firm","is_visible":true,"count":1},"hide":2,"pose":{"at":{"x":1394,"y":1495},"angle":0}}],[32,{"part":{"id":7,"name":"Gusset","shape":"rectangle","length":580,"width":70,"margin":10,"grade":"b","stretch":"giving","is_visible":true,"count":1},"hide":2,"pose":{"at":{"x":1049,"y":1045},"angle":90}}],[33,{"part":{"id":6,"name":"Panel","shape":"pocket","length":260,"width":200,"margin":10,"grade":"b","stretch":"either","is_visible":true,"count":2},"hide":1,"pose":{"at":{"x":949,"y":1285},"angle":90}}],[34,{"part":{"id":6,"name":"Panel","shape":"pocket","length":260,"width":200,"margin":10,"grade":"b","stretch":"either","is_visible":true,"count":2},"hide":1,"pose":{"at":{"x":1604,"y":1465},"angle":0}}],[35,{"part":{"id":9,"name":"Divider","shape":"pocket","length":240,"width":170,"margin":8,"grade":"c","stretch":"either","is_visible":false,"count":1},"hide":2,"pose":{"at":{"x":784,"y":1250},"angle":0}}],[36,{"part":{"id":5,"name":"Flap","shape":"pocket","length":260,"width":190,"margin":8,"grade":"a","stretch":"either","is_visible":true,"count":1},"hide":2,"pose":{"at":{"x":2010,"y":890},"angle":90}}],[37,{"part":{"id":8,"name":"Strap","shape":"pointed","length":1000,"width":30,"margin":0,"grade":"b","stretch":"firm","is_visible":true,"count":1},"hide":2,"pose":{"at":{"x":1631,"y":1530},"angle":0}}],[38,{"part":{"id":7,"name":"Gusset","shape":"rectangle","length":580,"width":70,"margin":10,"grade":"b","stretch":"giving","is_visible":true,"count":1},"hide":2,"pose":{"at":{"x":2160,"y":920},"angle":90}}],[39,{"part":{"id":6,"name":"Panel","shape":"pocket","length":260,"width":200,"margin":10,"grade":"b","stretch":"either","is_visible":true,"count":2},"hide":1,"pose":{"at":{"x":2046,"y":735},"angle":0}}],[40,{"part":{"id":6,"name":"Panel","shape":"pocket","length":260,"width":200,"margin":10,"grade":"b","stretch":"either","is_visible":true,"count":2},"hide":2,"pose":{"at":{"x":2048,"y":1360},"angle":270}}],[41,{"part":{"id":9,"name":"Divider","shape":"pocket","length":240,"width":170,"margin":8,"grade":"c","stretch":"either","is_visible":false,"count":1},"hide":3,"pose":{"at":{"x":808,"y":1250},"angle":0}}],[42,{"part":{"id":5,"name":"Flap","shape":"pocket","length":260,"width":190,"margin":8,"grade":"a","stretch":"either","is_visible":true,"count":1},"hide":3,"pose":{"at":{"x":1308,"y":870},"angle":0}}],[43,{"part":{"id":8,"name":"Strap","shape":"pointed","length":1000,"width":30,"margin":0,"grade":"b","stretch":"firm","is_visible":true,"count":1},"hide":3,"pose":{"at":{"x":1396,"y":1450},"angle":0}}],[44,{"part":{"id":7,"name":"Gusset","shape":"rectangle","length":580,"width":70,"margin":10,"grade":"b","stretch":"giving","is_visible":true,"count":1},"hide":3,"pose":{"at":{"x":1016,"y":1040},"angle":90}}],[45,{"part":{"id":6,"name":"Panel","shape":"pocket","length":260,"width":200,"margin":10,"grade":"b","stretch":"either","is_visible":true,"count":2},"hide":3,"pose":{"at":{"x":2023,"y":735},"angle":0}}],[46,{"part":{"id":6,"name":"Panel","shape":"pocket","length":260,"width":200,"margin":10,"grade":"b","stretch":"either","is_visible":true,"count":2},"hide":3,"pose":{"at":{"x":2110,"y":1360},"angle":90}}],[47,{"part":{"id":9,"name":"Divider","shape":"pocket","length":240,"width":170,"margin":8,"grade":"c","stretch":"either","is_visible":false,"count":1},"hide":3,"pose":{"at":{"x":1027,"y":1565},"angle":0}}],[48,{"part":{"id":11,"name":"Wrist loop","shape":"rectangle","length":300,"width":20,"margin":0,"grade":"b","stretch":"firm","is_visible":true,"count":1},"hide":2,"pose":{"at":{"x":1012,"y":1360},"angle":0}}],[49,{"part":{"id":10,"name":"Side","shape":"rounded","length":190,"width":120,"margin":8,"grade":"b","stretch":"either","is_visible":true,"count":2},"hide":1,"pose":{"at":{"x":1849,"y":1485},"angle":0}}],[50,{"part":{"id":10,"name":"Side","shape":"rounded","length":190,"width":120,"margin":8,"grade":"b","stretch":"either","is_visible":true,"count":2},"hide":1,"pose":{"at":{"x":2057,"y":1490},"angle":0}}],[51,{"part":{"id":12,"name":"Card slip","shape":"rectangle","length":100,"width":70,"margin":6,"grade":"c","stretch":"either","is_visible":false,"count":1},"hide":3,"pose":{"at":{"x":886,"y":495},"angle":90}}],[52,{"part":{"id":11,"name":"Wrist loop","shape":"rectangle","length":300,"width":20,"margin":0,"grade":"b","stretch":"firm","is_visible":true,"count":1},"hide":2,"pose":{"at":{"x":1035,"y":1385},"angle":0}}],[53,{"part":{"id":10,"name":"Side","shape":"rounded","length":190,"width":120,"margin":8,"grade":"b","stretch":"either","is_visible":true,"count":2},"hide":2,"pose":{"at":{"x":1199,"y":815},"angle":0}}],[54,{"part":{"id":10,"name":"Side","shape":"rounded","length":190,"width":120,"margin":8,"grade":"b","stretch":"either","is_visible":true,"count":2},"hide":2,"pose":{"at":{"x":1267,"y":1300},"angle":0}}],[55,{"part":{"id":12,"name":"Card slip","shape":"rectangle","length":100,"width":70,"margin":6,"grade":"c","stretch":"either","is_visible":false,"count":1},"hide":2,"pose":{"at":{"x":887,"y":505},"angle":90}}]],"cut_for":[[1,0],[2,0],[3,0],[4,0],[5,1],[6,1],[7,1],[8,1],[9,1],[10,1],[11,2],[21,3],[22,3],[23,3],[30,4],[33,4],[34,4],[39,5],[49,6],[50,6]],"records":[{"serial":1,"status":"finished","style":{"id":3,"name":"Teesta pouch","look":"pouch","parts":[{"id":10,"name":"Side","shape":"rounded","length":190,"width":120,"margin":8,"grade":"b","stretch":"either","is_visible":true,"count":2},{"id":11,"name":"Wrist loop","shape":"rectangle","length":300,"width":20,"margin":0,"grade":"b","stretch":"firm","is_visible":true,"count":1},{"id":12,"name":"Card slip","shape":"rectangle","length":100,"width":70,"margin":6,"grade":"c","stretch":"either","is_visible":false,"count":1}]},"cuts":[{"id":1,"piece":{"part":{"id":10,"name":"Side","shape":"rounded","length":190,"width":120,"margin":8,"grade":"b","stretch":"either","is_visible":true,"count":2},"hide":4,"pose":{"at":{"x":1420,"y":1030},"angle":0}},"shade":"olive","date":"2027-01-07"},{"id":2,"piece":{"part":{"id":10,"name":"Side","shape":"rounded","length":190,"width":120,"margin":8,"grade":"b","stretch":"either","is_visible":true,"count":2},"hide":4,"pose":{"at":{"x":1420,"y":1170},"angle":0}},"shade":"olive","date":"2027-01-07"},{"id":3,"piece":{"part":{"id":11,"name":"Wrist loop","shape":"rectangle","length":300,"width":20,"margin":0,"grade":"b","stretch":"firm","is_visible":true,"count":1},"hide":4,"pose":{"at":{"x":1470,"y":945},"angle":0}},"shade":"olive","date":"2027-01-07"},{"id":4,"piece":{"part":{"id":12,"name":"Card slip","shape":"rectangle","length":100,"width":70,"margin":6,"grade":"c","stretch":"either","is_visible":false,"count":1},"hide":4,"pose":{"at":{"x":1200,"y":1100},"angle":90}},"shade":"olive","date":"2027-01-07"}],"number":1,"order":1,"customer":"Gulshan Leather House"},{"serial":2,"status":"finished","style":{"id":1,"name":"Padma tote","look":"tote","parts":[{"id":1,"name":"Body","shape":"tapered","length":380,"width":300,"margin":12,"grade":"a","stretch":"firm","is_visible":true,"count":2},{"id":2,"name":"Base","shape":"rounded","length":310,"width":120,"margin":12,"grade":"b","stretch":"either","is_visible":true,"count":1},{"id":3,"name":"Handle","shape":"pointed","length":560,"width":30,"margin":0,"grade":"b","stretch":"firm","is_visible":true,"count":2},{"id":4,"name":"Inner pocket","shape":"pocket","length":200,"width":140,"margin":8,"grade":"c","stretch":"either","is_visible":false,"count":1}]},"cuts":[{"id":5,"piece":{"part":{"id":1,"name":"Body","shape":"tapered","length":380,"width":300,"margin":12,"grade":"a","stretch":"firm","is_visible":true,"count":2},"hide":1,"pose":{"at":{"x":1359,"y":925},"angle":0}},"shade":"cognac","date":"2027-03-01"},{"id":6,"piece":{"part":{"id":1,"name":"Body","shape":"tapered","length":380,"width":300,"margin":12,"grade":"a","stretch":"firm","is_visible":true,"count":2},"hide":1,"pose":{"at":{"x":1734,"y":910},"angle":180}},"shade":"cognac","date":"2027-03-01"},{"id":7,"piece":{"part":{"id":2,"name":"Base","shape":"rounded","length":310,"width":120,"margin":12,"grade":"b","stretch":"either","is_visible":true,"count":1},"hide":1,"pose":{"at":{"x":896,"y":975},"angle":90}},"shade":"cognac","date":"2027-03-01"},{"id":8,"piece":{"part":{"id":4,"name":"Inner pocket","shape":"pocket","length":200,"width":140,"margin":8,"grade":"c","stretch":"either","is_visible":false,"count":1},"hide":1,"pose":{"at":{"x":715,"y":985},"angle":90}},"shade":"cognac","date":"2027-03-01"},{"id":9,"piece":{"part":{"id":3,"name":"Handle","shape":"pointed","length":560,"width":30,"margin":0,"grade":"b","stretch":"firm","is_visible":true,"count":2},"hide":1,"pose":{"at":{"x":1181,"y":685},"angle":0}},"shade":"cognac","date":"2027-03-01"},{"id":10,"piece":{"part":{"id":3,"name":"Handle","shape":"pointed","length":560,"width":30,"margin":0,"grade":"b","stretch":"firm","is_visible":true,"count":2},"hide":1,"pose":{"at":{"x":1186,"y":720},"angle":0}},"shade":"cognac","date":"2027-03-01"}],"number":1,"order":1,"customer":"Gulshan Leather House"},{"serial":3,"status":"open","style":{"id":1,"name":"Padma tote","look":"tote","parts":[{"id":1,"name":"Body","shape":"tapered","length":380,"width":300,"margin":12,"grade":"a","stretch":"firm","is_visible":true,"count":2},{"id":2,"name":"Base","shape":"rounded","length":310,"width":120,"margin":12,"grade":"b","stretch":"either","is_visible":true,"count":1},{"id":3,"name":"Handle","shape":"pointed","length":560,"width":30,"margin":0,"grade":"b","stretch":"firm","is_visible":true,"count":2},{"id":4,"name":"Inner pocket","shape":"pocket","length":200,"width":140,"margin":8,"grade":"c","stretch":"either","is_visible":false,"count":1}]},"cuts":[{"id":11,"piece":{"part":{"id":1,"name":"Body","shape":"tapered","length":380,"width":300,"margin":12,"grade":"a","stretch":"firm","is_visible":true,"count":2},"hide":1,"pose":{"at":{"x":1959,"y":1240},"angle":0}},"shade":"cognac","date":"2027-03-01"}],"number":2,"order":1,"customer":"Gulshan Leather House"},{"serial":4,"status":"open","style":{"id":1,"name":"Padma tote","look":"tote","parts":[{"id":1,"name":"Body","shape":"tapered","length":380,"width":300,"margin":12,"grade":"a","stretch":"firm","is_visible":true,"count":2},{"id":2,"name":"Base","shape":"rounded","length":310,"width":120,"margin":12,"grade":"b","stretch":"either","is_visible":true,"count":1},{"id":3,"name":"Handle","shape":"pointed","length":560,"width":30,"margin":0,"grade":"b","stretch":"firm","is_visible":true,"count":2},{"id":4,"name":"Inner pocket","shape":"pocket","length":200,"width":140,"margin":8,"grade":"c","stretch":"either","is_visible":false,"count":1}]},"cuts":[{"id":21,"piece":{"part":{"id":3,"name":"Handle","shape":"pointed","length":560,"width":30,"margin":0,"grade":"b","stretch":"firm","is_visible":true,"count":2},"hide":1,"pose":{"at":{"x":1183,"y":1450},"angle":0}},"shade":"cognac","date":"2027-03-01"},{"id":22,"piece":{"part":{"id":2,"name":"Base","shape":"rounded","length":310,"width":120,"margin":12,"grade":"b","stretch":"either","is_visible":true,"count":1},"hide":1,"pose":{"at":{"x":1042,"y":910},"angle":90}},"shade":"cognac","date":"2027-03-01"},{"id":23,"piece":{"part":{"id":4,"name":"Inner pocket","shape":"pocket","length":200,"width":140,"margin":8,"grade":"c","stretch":"either","is_visible":false,"count":1},"hide":1,"pose":{"at":{"x":702,"y":1205},"angle":90}},"shade":"cognac","date":"2027-03-01"}],"number":3,"order":1,"customer":"Gulshan Leather House"},{"serial":5,"status":"open","style":{"id":2,"name":"Meghna satchel","look":"satchel","parts":[{"id":5,"name":"Flap","shape":"pocket","length":260,"width":190,"margin":8,"grade":"a","stretch":"either","is_visible":true,"count":1},{"id":6,"name":"Panel","shape":"pocket","length":260,"width":200,"margin":10,"grade":"b","stretch":"either","is_visible":true,"count":2},{"id":7,"name":"Gusset","shape":"rectangle","length":580,"width":70,"margin":10,"grade":"b","stretch":"giving","is_visible":true,"count":1},{"id":8,"name":"Strap","shape":"pointed","length":1000,"width":30,"margin":0,"grade":"b","stretch":"firm","is_visible":true,"count":1},{"id":9,"name":"Divider","shape":"pocket","length":240,"width":170,"margin":8,"grade":"c","stretch":"either","is_visible":false,"count":1}]},"cuts":[{"id":30,"piece":{"part":{"id":5,"name":"Flap","shape":"pocket","length":260,"width":190,"margin":8,"grade":"a","stretch":"either","is_visible":true,"count":1},"hide":1,"pose":{"at":{"x":1247,"y":1230},"angle":90}},"shade":"cognac","date":"2027-03-01"},{"id":33,"piece":{"part":{"id":6,"name":"Panel","shape":"pocket","length":260,"width":200,"margin":10,"grade":"b","stretch":"either","is_visible":true,"count":2},"hide":1,"pose":{"at":{"x":949,"y":1285},"angle":90}},"shade":"cognac","date":"2027-03-01"},{"id":34,"piece":{"part":{"id":6,"name":"Panel","shape":"pocket","length":260,"width":200,"margin":10,"grade":"b","stretch":"either","is_visible":true,"count":2},"hide":1,"pose":{"at":{"x":1604,"y":1465},"angle":0}},"shade":"cognac","date":"2027-03-01"}],"number":1,"order":1,"customer":"Gulshan Leather House"},{"serial":6,"status":"open","style":{"id":2,"name":"Meghna satchel","look":"satchel","parts":[{"id":5,"name":"Flap","shape":"pocket","length":260,"width":190,"margin":8,"grade":"a","stretch":"either","is_visible":true,"count":1},{"id":6,"name":"Panel","shape":"pocket","length":260,"width":200,"margin":10,"grade":"b","stretch":"either","is_visible":true,"count":2},{"id":7,"name":"Gusset","shape":"rectangle","length":580,"width":70,"margin":10,"grade":"b","stretch":"giving","is_visible":true,"count":1},{"id":8,"name":"Strap","shape":"pointed","length":1000,"width":30,"margin":0,"grade":"b","stretch":"firm","is_visible":true,"count":1},{"id":9,"name":"Divider","shape":"pocket","length":240,"width":170,"margin":8,"grade":"c","stretch":"either","is_visible":false,"count":1}]},"cuts":[{"id":39,"piece":{"part":{"id":6,"name":"Panel","shape":"pocket","length":260,"width":200,"margin":10,"grade":"b","stretch":"either","is_visible":true,"count":2},"hide":1,"pose":{"at":{"x":2046,"y":735},"angle":0}},"shade":"cognac","date":"2027-03-01"}],"number":2,"order":1,"customer":"Gulshan Leather House"},{"serial":7,"status":"open","style":{"id":3,"name":"Teesta pouch","look":"pouch","parts":[{"id":10,"name":"Side","shape":"rounded","length":190,"width":120,"margin":8,"grade":"b","stretch":"either","is_visible":true,"count":2},{"id":11,"name":"Wrist loop","shape":"rectangle","length":300,"width":20,"margin":0,"grade":"b","stretch":"firm","is_visible":true,"count":1},{"id":12,"name":"Card slip","shape":"rectangle","length":100,"width":70,"margin":6,"grade":"c","stretch":"either","is_visible":false,"count":1}]},"cuts":[{"id":49,"piece":{"part":{"id":10,"name":"Side","shape":"rounded","length":190,"width":120,"margin":8,"grade":"b","stretch":"either","is_visible":true,"count":2},"hide":1,"pose":{"at":{"x":1849,"y":1485},"angle":0}},"shade":"cognac","date":"2027-03-01"},{"id":50,"piece":{"part":{"id":10,"name":"Side","shape":"rounded","length":190,"width":120,"margin":8,"grade":"b","stretch":"either","is_visible":true,"count":2},"hide":1,"pose":{"at":{"x":2057,"y":1490},"angle":0}},"shade":"cognac","date":"2027-03-01"}],"number":2,"order":1,"customer":"Gulshan Leather House"}],"kept_for":[[13,{"open_bag":2}],[14,{"open_bag":2}],[15,{"open_bag":2}],[16,{"open_bag":2}],[17,{"open_bag":2}],[18,{"open_bag":3}],[19,{"open_bag":3}],[20,{"open_bag":3}],[24,"new_bags"],[25,"new_bags"],[26,"new_bags"],[27,"new_bags"],[28,"new_bags"],[29,"new_bags"],[31,{"open_bag":4}],[32,{"open_bag":4}],[35,{"open_bag":4}],[36,{"open_bag":5}],[37,{"open_bag":5}],[38,{"open_bag":5}],[40,{"open_bag":5}],[41,{"open_bag":5}],[42,"new_bags"],[43,"new_bags"],[44,"new_bags"],[45,"new_bags"],[46,"new_bags"],[47,"new_bags"],[48,{"open_bag":6}],[51,{"open_bag":6}],[52,"new_bags"],[53,"new_bags"],[54,"new_bags"],[55,"new_bags"]],"highest_serial":7,"next_hide":5,"next_piece":56}