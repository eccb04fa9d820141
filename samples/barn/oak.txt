1340 0.99
1341 1.127
1342 0.683
1343 0.85
1344 0.95
1345 1.066
1346 0.823
1347 0.6
1348 0.867
1349 0.973
1350 1.162
1351 0.96
1352 1.292
1353 0.593
1354 0.922
1355 0.748
1356 0.862
1357 1.35
1358 1.375
1359 1.308
1360 1.11
1361 0.821
1362 1.208
1363 1.792
1364 1.036
1365 0.777
1366 1.117
1367 1.04
1368 1.064
1369 1.731
1370 0.793
1371 1.448
1372 0.845
1373 0.932
1374 0.594
1375 1.014
1376 1.128
1377 1.306
1378 0.687
1379 1.033
1380 1.1
1381 0.769
1382 1.367
1383 0.991
1384 1.138
1385 1.027
1386 0.633
1387 0.909
1388 1.572
1389 0.904
1390 0.7
1391 0.989
1392 1.104
1393 1.07
1394 0.836
1395 0.823
1396 1.001
1397 1.083
1398 1.168
1399 1.033
1400 0.908
1401 0.687
1402 1.027
1403 1.472
1404 0.676
1405 0.946
1406 1.263
1407 1.598
1408 1.283
1409 0.832
1410 0.891
1411 1.856
1412 1.308
1413 0.738
1414 1.197
1415 1.165
1416 1.299
1417 1.106
1418 1.116
1419 1.35
1420 0.816
1421 0.806
1422 0.856
1423 0.893
1424 1.277
1425 0.838
1426 1.074
1427 1.251
1428 0.791
1429 0.811
1430 0.707
1431 0.71
1432 0.768
1433 0.73
1434 0.927
1435 0.712
1436 1.04
1437 0.808
1438 0.917
1439 0.918
1440 1.193
1441 1.109
1442 1.229
1443 0.842
1444 1.112
1445 1.149
1446 1.295
1447 0.886
1448 1.211
1449 0.765
1450 0.8
1451 0.914
1452 0.784
1453 0.804
1454 0.889
1455 0.9
1456 0.923
1457 1.068
1458 0.598
1459 1.01
1460 0.798
1461 1.053
1462 1.192
1463 0.956
1464 0.899
1465 0.63
1466 0.724
1467 0.945
1468 1.301
1469 0.885
1470 0.744
1471 1.124
1472 1.033
1473 0.829
1474 0.712
1475 0.749
1476 1.146
1477 1.809
1478 1.246
1479 0.92
1480 1.109
1481 1.934
1482 1.879
1483 1.294
1484 1.352
1485 1.07
1486 1.118
1487 1.179
1488 0.834
1489 0.939
1490 1.148
1491 1.238
1492 1.295
1493 0.778
1494 0.649
1495 0.703
1496 0.941
1497 0.669
1498 1.027
1499 1.292
1500 0.863
1501 1.298
1502 1.101
1503 0.971
1504 1.013
1505 1.081
1506 1.254
1507 1.009
1508 0.88
1509 1.103
1510 1.229
1511 0.864
1512 0.666
1513 0.755
1514 1.638
1515 1.055
1516 1.05
1517 1.237
1518 1.697
1519 1.486
1520 1.433
