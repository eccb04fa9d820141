# A made-up reference chronology: year and mean ring width.
1370 0.942
1371 0.984
1372 1.352
1373 1.227
1374 1.350
1375 1.082
1376 0.898
1377 1.038
1378 0.585
1379 0.791
1380 1.029
1381 0.791
1382 0.994
1383 0.928
1384 0.585
1385 0.787
1386 0.808
1387 0.833
1388 0.930
1389 1.269
1390 1.128
1391 1.003
1392 1.078
1393 0.718
1394 1.109
1395 0.890
1396 1.002
1397 0.827
1398 0.752
1399 0.854
1400 1.415
1401 1.338
1402 0.937
1403 0.900
1404 0.776
1405 0.906
1406 0.889
1407 1.104
1408 0.808
1409 0.839
1410 0.823
1411 0.810
1412 1.088
1413 1.086
1414 1.136
1415 1.329
1416 1.384
1417 0.833
1418 0.998
1419 0.734
1420 0.858
1421 1.460
1422 1.122
1423 0.915
1424 1.005
1425 1.017
1426 1.007
1427 0.861
1428 1.169
1429 1.303
1430 1.029
1431 1.047
1432 1.170
1433 1.296
1434 1.175
1435 1.186
1436 1.003
1437 0.791
1438 0.831
1439 1.178
1440 1.319
1441 1.113
1442 0.903
1443 1.016
1444 1.429
1445 1.498
1446 0.972
1447 0.939
1448 0.745
1449 0.709
1450 0.948
1451 1.020
1452 1.215
1453 1.392
1454 1.308
1455 1.392
1456 0.996
1457 0.764
1458 1.010
1459 1.779
1460 1.331
1461 0.817
1462 0.957
1463 1.356
1464 0.911
1465 1.081
1466 0.944
1467 1.228
1468 1.296
1469 1.132
1470 1.529
1471 1.081
1472 0.844
1473 1.372
1474 0.973
1475 1.447
1476 1.183
1477 0.810
1478 0.920
1479 1.026
1480 1.052
1481 0.978
1482 1.222
1483 0.686
1484 0.743
1485 0.908
1486 1.409
1487 0.776
1488 0.797
1489 0.774
1490 0.799
1491 1.078
1492 1.143
1493 1.378
1494 0.995
1495 1.006
1496 1.292
1497 1.316
1498 1.005
1499 1.220
1500 0.910
1501 1.332
1502 1.191
1503 0.990
1504 1.046
1505 1.211
1506 1.516
1507 1.117
1508 0.919
1509 1.092
1510 0.880
1511 0.664
1512 1.032
1513 0.991
1514 1.215
1515 0.891
1516 0.516
1517 0.839
1518 1.055
1519 1.394
1520 1.263
1521 1.110
1522 1.153
1523 0.974
1524 0.986
1525 0.768
1526 0.996
1527 0.887
1528 0.858
1529 1.110
