cold-bakery-1 1015000 03 14 15 26 35 36
cold-bakery-2 1025001 01 02 03 13 36 56
cold-bakery-3 1035001 03 05 06 14 35 45
cold-bakery-4 1045001 01 05 12 15 23 36
cold-bakery-5 1055000 02 12 15 26 45 56
cold-bakery-6 1065000 03 12 16 26 34 45
cold-bakery-7 1075000 02 14 15 16 24 26
cold-bakery-8 1085000 06 14 23 24 26 35
cold-bakery-9 1095000 05 13 15 24 35 46
cold-bakery-10 1105002 01 13 24 34 45 56
cold-bakery-11 1115002 02 03 25 26 35 46
cold-bakery-12 1125001 12 14 15 23 24 56
cold-bakery-13 1135000 04 24 34 35 36 56
cold-bakery-14 1145003 01 14 15 16 26 34
cold-bakery-15 1155000 05 06 14 23 34 45
cold-bakery-16 1165000 03 04 14 15 26 34
cold-bakery-17 1175002 03 06 12 14 23 25
cold-bakery-18 1185002 02 13 14 25 34 45
cold-bakery-19 1195000 14 25 26 34 45 56
cold-bakery-20 1205000 01 13 14 23 24 35
cold-bakery-21 1215000 03 06 12 13 23 24
cold-bakery-22 1225000 02 12 15 26 34 45
cold-bakery-23 1235001 01 03 04 12 35 45
cold-bakery-24 1245000 01 05 06 14 15 25
cold-bakery-25 1255000 03 05 14 34 36 45
cold-bakery-26 1265001 04 13 14 25 35 45
cold-bakery-27 1275000 01 03 15 16 24 34
cold-bakery-28 1285002 06 12 13 16 45 46
cold-bakery-29 1295000 06 13 15 16 25 45
cold-bakery-30 1305001 04 16 23 25 26 34
cold-bakery-31 1315002 06 13 16 34 35 56
cold-bakery-32 1325001 01 03 25 34 36 45
cold-bakery-33 1335000 02 04 13 14 24 26
cold-bakery-34 1345000 04 12 24 35 46 56
cold-bakery-35 1355000 01 03 06 23 35 45
cold-bakery-36 1365000 01 06 16 23 25 45
cold-bakery-37 1375003 01 05 25 34 45 56
cold-bakery-38 1385000 02 14 23 35 46 56
cold-bakery-39 1395000 05 06 12 13 15 24
cold-bakery-40 1405000 02 03 15 16 23 36
cold-theater-1 1016004 02 07 12 16 23 37 46
cold-theater-2 1026000 04 17 26 27 35 36 47
cold-theater-3 1036000 06 15 24 26 45 57 67
cold-theater-4 1046000 02 06 14 15 26 34 45
cold-theater-5 1056001 05 06 14 16 17 25 57
cold-theater-6 1066000 03 06 14 24 36 37 47
cold-theater-7 1076003 02 03 06 13 17 46 47
cold-theater-8 1086001 03 13 16 23 27 45 56
cold-theater-9 1096000 01 04 06 13 23 25 57
cold-theater-10 1106001 07 12 14 25 27 35 36
cold-theater-11 1116000 05 13 17 26 34 36 67
cold-theater-12 1126004 01 13 25 27 35 46 67
cold-theater-13 1136001 05 16 23 25 35 36 57
cold-theater-14 1146000 01 23 24 25 26 37 45
cold-theater-15 1156000 05 06 07 14 15 16 24
cold-theater-16 1166003 03 16 24 25 26 35 37
cold-theater-17 1176000 06 14 16 23 25 46 67
cold-theater-18 1186000 01 05 06 13 14 23 34
cold-theater-19 1196001 01 04 07 13 34 37 57
cold-theater-20 1206000 04 05 06 13 14 17 45
cold-theater-21 1216000 03 15 25 26 34 45 67
cold-theater-22 1226000 03 17 25 37 45 46 67
cold-theater-23 1236002 02 04 07 12 13 16 25
cold-theater-24 1246002 02 12 15 23 24 34 37
cold-theater-25 1256000 01 06 12 15 25 34 57
cold-theater-26 1266000 01 04 14 15 25 47 67
cold-theater-27 1276000 02 06 12 15 27 35 47
cold-theater-28 1286000 02 04 05 16 23 34 46
cold-theater-29 1296000 13 35 36 45 46 56 67
cold-theater-30 1306002 07 15 17 23 26 46 67
cold-theater-31 1316000 03 15 17 23 26 35 37
cold-theater-32 1326000 01 04 06 07 12 24 25
cold-theater-33 1336000 01 03 06 14 17 26 57
cold-theater-34 1346000 15 16 24 27 45 47 67
cold-theater-35 1356000 02 05 12 27 46 56 67
cold-theater-36 1366002 03 14 15 26 35 45 67
cold-theater-37 1376000 01 04 05 06 13 26 34
cold-theater-38 1386000 04 14 15 17 26 35 37
cold-theater-39 1396004 01 06 23 25 26 57 67
cold-theater-40 1406000 01 03 06 23 25 36 46
cold-door-1 1017001 03 06 09 19 34 46 58 68
cold-door-2 1027000 14 17 23 25 27 34 59 89
cold-door-3 1037001 03 04 17 25 35 48 79 89
cold-door-4 1047000 01 03 04 35 36 46 67 78
cold-door-5 1057001 01 07 17 26 29 45 47 79
cold-door-6 1067000 05 12 13 16 19 24 58 67
cold-door-7 1077002 01 02 07 25 35 45 78 79
cold-door-8 1087000 05 07 18 24 28 46 69 89
cold-door-9 1097001 06 23 34 38 45 46 68 79
cold-door-10 1107000 02 13 25 28 39 45 46 58
cold-door-11 1117001 03 04 06 13 14 17 19 36
cold-door-12 1127001 08 25 28 39 49 57 67 89
cold-door-13 1137000 05 15 19 34 35 37 57 78
cold-door-14 1147000 07 16 17 36 37 39 48 58
cold-door-15 1157000 01 05 17 24 34 38 56 59
cold-door-16 1167000 03 26 27 37 47 48 49 57
cold-door-17 1177000 02 04 07 13 14 26 45 69
cold-door-18 1187000 12 17 18 25 26 37 59 67
cold-door-19 1197003 08 09 16 23 49 67 68 69
cold-door-20 1207000 01 17 18 19 23 26 36 79
cold-door-21 1217000 17 24 29 38 56 58 59 67
cold-door-22 1227000 13 15 36 45 48 49 57 68
cold-door-23 1237002 07 09 15 18 28 29 36 59
cold-door-24 1247006 03 07 13 15 23 46 57 58
cold-door-25 1257000 01 02 08 14 19 27 56 57
cold-door-26 1267007 05 15 27 35 48 58 68 69
cold-door-27 1277000 01 07 13 17 36 56 68 78
cold-door-28 1287000 02 04 08 23 45 49 67 78
cold-door-29 1297003 04 07 14 24 49 58 78 89
cold-door-30 1307000 12 15 18 46 47 48 57 78
cold-door-31 1317000 04 14 17 39 46 56 68 69
cold-door-32 1327000 12 13 19 25 27 46 57 58
cold-door-33 1337002 05 07 14 18 28 29 48 89
cold-door-34 1347000 06 08 24 25 34 36 38 39
cold-door-35 1357000 14 17 39 46 48 57 69 78
cold-door-36 1367004 06 07 14 24 45 46 49 58
cold-door-37 1377001 03 14 16 24 48 57 59 89
cold-door-38 1387002 01 05 15 24 25 37 45 57
cold-door-39 1397001 08 23 25 27 28 36 37 58
cold-door-40 1407000 01 09 12 16 38 39 49 58
