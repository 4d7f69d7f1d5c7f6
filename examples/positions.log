# TIME QUEUE STREAM NEWEST OLDEST READER LAST_READ
2025-03-01T09:00:00Z orders 0 912400 768400 billing 912400
2025-03-01T09:00:00Z orders 0 912400 768400 search-index 892400
2025-03-01T09:00:00Z orders 0 912400 768400 fraud-check 912396
2025-03-01T09:00:00Z orders 1 1250310 1052310 billing 1250305
2025-03-01T09:00:00Z orders 1 1250310 1052310 search-index 1220610
2025-03-01T09:00:00Z orders 1 1250310 1052310 fraud-check 1249210
2025-03-01T09:00:00Z orders 2 604880 514880 billing 604870
2025-03-01T09:00:00Z orders 2 604880 514880 search-index 590380
2025-03-01T09:00:00Z orders 2 604880 514880 fraud-check 604874
2025-03-01T09:00:00Z clicks 0 8400200 7860200 warehouse 8130200
2025-03-01T09:00:00Z clicks 0 8400200 7860200 recommender 8400140
2025-03-01T09:00:00Z clicks 1 7911650 7443650 warehouse 7807650
2025-03-01T09:00:00Z clicks 1 7911650 7443650 recommender 7911590
2025-03-01T09:00:00Z emails 0 52000 51000 mailer 51900
2025-03-01T09:01:00Z orders 0 914800 770800 billing 914793
2025-03-01T09:01:00Z orders 0 914800 770800 search-index 895760
2025-03-01T09:01:00Z orders 0 914800 770800 fraud-check 914796
2025-03-01T09:01:00Z orders 1 1253610 1055610 billing 1253598
2025-03-01T09:01:00Z orders 1 1253610 1055610 search-index 1225560
2025-03-01T09:01:00Z orders 1 1253610 1055610 fraud-check 1251410
2025-03-01T09:01:00Z orders 2 606380 516380 billing 606363
2025-03-01T09:01:00Z orders 2 606380 516380 search-index 592780
2025-03-01T09:01:00Z orders 2 606380 516380 fraud-check 606374
2025-03-01T09:01:00Z clicks 0 8418200 7878200 warehouse 8135600
2025-03-01T09:01:00Z clicks 0 8418200 7878200 recommender 8418140
2025-03-01T09:01:00Z clicks 1 7927250 7459250 warehouse 7820130
2025-03-01T09:01:00Z clicks 1 7927250 7459250 recommender 7927190
2025-03-01T09:01:00Z emails 0 52120 51120 mailer 52020
2025-03-01T09:02:00Z orders 0 917200 773200 billing 917186
2025-03-01T09:02:00Z orders 0 917200 773200 search-index 899120
2025-03-01T09:02:00Z orders 0 917200 773200 fraud-check 917196
2025-03-01T09:02:00Z orders 1 1256910 1058910 billing 1256891
2025-03-01T09:02:00Z orders 1 1256910 1058910 search-index 1230510
2025-03-01T09:02:00Z orders 1 1256910 1058910 fraud-check 1253610
2025-03-01T09:02:00Z orders 2 607880 517880 billing 607879
2025-03-01T09:02:00Z orders 2 607880 517880 search-index 595180
2025-03-01T09:02:00Z orders 2 607880 517880 fraud-check 607874
2025-03-01T09:02:00Z clicks 0 8436200 7896200 warehouse 8141000
2025-03-01T09:02:00Z clicks 0 8436200 7896200 recommender 8436140
2025-03-01T09:02:00Z clicks 1 7942850 7474850 warehouse 7832610
2025-03-01T09:02:00Z clicks 1 7942850 7474850 recommender 7942790
2025-03-01T09:02:00Z emails 0 52240 51240 mailer 52080
2025-03-01T09:03:00Z orders 0 919600 775600 billing 919579
2025-03-01T09:03:00Z orders 0 919600 775600 search-index 902480
2025-03-01T09:03:00Z orders 0 919600 775600 fraud-check 919596
2025-03-01T09:03:00Z orders 1 1260210 1062210 billing 1260207
2025-03-01T09:03:00Z orders 1 1260210 1062210 search-index 1235460
2025-03-01T09:03:00Z orders 1 1260210 1062210 fraud-check 1255810
2025-03-01T09:03:00Z orders 2 609380 519380 billing 609372
2025-03-01T09:03:00Z orders 2 609380 519380 search-index 597580
2025-03-01T09:03:00Z orders 2 609380 519380 fraud-check 609374
2025-03-01T09:03:00Z clicks 0 8454200 7914200 warehouse 8146400
2025-03-01T09:03:00Z clicks 0 8454200 7914200 recommender 8454140
2025-03-01T09:03:00Z clicks 1 7958450 7490450 warehouse 7845090
2025-03-01T09:03:00Z clicks 1 7958450 7490450 recommender 7958390
2025-03-01T09:03:00Z emails 0 52360 51360 mailer 52080
2025-03-01T09:04:00Z orders 0 922000 778000 billing 921995
2025-03-01T09:04:00Z orders 0 922000 778000 search-index 905840
2025-03-01T09:04:00Z orders 0 922000 778000 fraud-check 921996
2025-03-01T09:04:00Z orders 1 1263510 1065510 billing 1263500
2025-03-01T09:04:00Z orders 1 1263510 1065510 search-index 1240410
2025-03-01T09:04:00Z orders 1 1263510 1065510 fraud-check 1258010
2025-03-01T09:04:00Z orders 2 610880 520880 billing 610865
2025-03-01T09:04:00Z orders 2 610880 520880 search-index 599980
2025-03-01T09:04:00Z orders 2 610880 520880 fraud-check 610874
2025-03-01T09:04:00Z clicks 0 8472200 7932200 warehouse 8151800
2025-03-01T09:04:00Z clicks 0 8472200 7932200 recommender 8472140
2025-03-01T09:04:00Z clicks 1 7974050 7506050 warehouse 7857570
2025-03-01T09:04:00Z clicks 1 7974050 7506050 recommender 7973990
2025-03-01T09:04:00Z emails 0 52480 51480 mailer 52080
2025-03-01T09:05:00Z orders 0 924400 780400 billing 924388
2025-03-01T09:05:00Z orders 0 924400 780400 search-index 909200
2025-03-01T09:05:00Z orders 0 924400 780400 fraud-check 924396
2025-03-01T09:05:00Z orders 1 1266810 1068810 billing 1266793
2025-03-01T09:05:00Z orders 1 1266810 1068810 search-index 1245360
2025-03-01T09:05:00Z orders 1 1266810 1068810 fraud-check 1260210
2025-03-01T09:05:00Z orders 2 612380 522380 billing 612358
2025-03-01T09:05:00Z orders 2 612380 522380 search-index 602380
2025-03-01T09:05:00Z orders 2 612380 522380 fraud-check 612374
2025-03-01T09:05:00Z clicks 0 8490200 7950200 warehouse 8157200
2025-03-01T09:05:00Z clicks 0 8490200 7950200 recommender 8490140
2025-03-01T09:05:00Z clicks 1 7989650 7521650 warehouse 7870050
2025-03-01T09:05:00Z clicks 1 7989650 7521650 recommender 7989590
2025-03-01T09:05:00Z emails 0 52600 51600 mailer 52080
2025-03-01T09:06:00Z orders 0 926800 782800 billing 926781
2025-03-01T09:06:00Z orders 0 926800 782800 search-index 912560
2025-03-01T09:06:00Z orders 0 926800 782800 fraud-check 926796
2025-03-01T09:06:00Z orders 1 1270110 1072110 billing 1270109
2025-03-01T09:06:00Z orders 1 1270110 1072110 search-index 1250310
2025-03-01T09:06:00Z orders 1 1270110 1072110 fraud-check 1262410
2025-03-01T09:06:00Z orders 2 613880 523880 billing 613874
2025-03-01T09:06:00Z orders 2 613880 523880 search-index 604780
2025-03-01T09:06:00Z orders 2 613880 523880 fraud-check 613874
2025-03-01T09:06:00Z clicks 0 8508200 7968200 warehouse 8162600
2025-03-01T09:06:00Z clicks 0 8508200 7968200 recommender 8508140
2025-03-01T09:06:00Z clicks 1 8005250 7537250 warehouse 7882530
2025-03-01T09:06:00Z clicks 1 8005250 7537250 recommender 8005190
2025-03-01T09:06:00Z emails 0 52720 51720 mailer 52080
2025-03-01T09:07:00Z orders 0 929200 785200 billing 929197
2025-03-01T09:07:00Z orders 0 929200 785200 search-index 915920
2025-03-01T09:07:00Z orders 0 929200 785200 fraud-check 929196
2025-03-01T09:07:00Z orders 1 1273410 1075410 billing 1273402
2025-03-01T09:07:00Z orders 1 1273410 1075410 search-index 1255260
2025-03-01T09:07:00Z orders 1 1273410 1075410 fraud-check 1264610
2025-03-01T09:07:00Z orders 2 615380 525380 billing 615367
2025-03-01T09:07:00Z orders 2 615380 525380 search-index 607180
2025-03-01T09:07:00Z orders 2 615380 525380 fraud-check 615374
2025-03-01T09:07:00Z clicks 0 8526200 7986200 warehouse 8168000
2025-03-01T09:07:00Z clicks 0 8526200 7986200 recommender 8526140
2025-03-01T09:07:00Z clicks 1 8020850 7552850 warehouse 7895010
2025-03-01T09:07:00Z clicks 1 8020850 7552850 recommender 8020790
2025-03-01T09:07:00Z emails 0 52840 51840 mailer 52080
2025-03-01T09:08:00Z orders 0 931600 787600 billing 931590
2025-03-01T09:08:00Z orders 0 931600 787600 search-index 919280
2025-03-01T09:08:00Z orders 0 931600 787600 fraud-check 931596
2025-03-01T09:08:00Z orders 1 1276710 1078710 billing 1276695
2025-03-01T09:08:00Z orders 1 1276710 1078710 search-index 1260210
2025-03-01T09:08:00Z orders 1 1276710 1078710 fraud-check 1266810
2025-03-01T09:08:00Z orders 2 616880 526880 billing 616860
2025-03-01T09:08:00Z orders 2 616880 526880 search-index 609580
2025-03-01T09:08:00Z orders 2 616880 526880 fraud-check 616874
2025-03-01T09:08:00Z clicks 0 8544200 8004200 warehouse 8173400
2025-03-01T09:08:00Z clicks 0 8544200 8004200 recommender 8454140
2025-03-01T09:08:00Z clicks 1 8036450 7568450 warehouse 7907490
2025-03-01T09:08:00Z clicks 1 8036450 7568450 recommender 8036390
2025-03-01T09:08:00Z emails 0 52960 51960 mailer 52080
2025-03-01T09:09:00Z orders 0 934000 790000 billing 933983
2025-03-01T09:09:00Z orders 0 934000 790000 search-index 922640
2025-03-01T09:09:00Z orders 0 934000 790000 fraud-check 933996
2025-03-01T09:09:00Z orders 1 1280010 1082010 billing 1279988
2025-03-01T09:09:00Z orders 1 1280010 1082010 search-index 1265160
2025-03-01T09:09:00Z orders 1 1280010 1082010 fraud-check 1269010
2025-03-01T09:09:00Z orders 2 618380 528380 billing 618376
2025-03-01T09:09:00Z orders 2 618380 528380 search-index 611980
2025-03-01T09:09:00Z orders 2 618380 528380 fraud-check 618374
2025-03-01T09:09:00Z clicks 0 8562200 8022200 warehouse 8178800
2025-03-01T09:09:00Z clicks 0 8562200 8022200 recommender 8481140
2025-03-01T09:09:00Z clicks 1 8052050 7584050 warehouse 7919970
2025-03-01T09:09:00Z clicks 1 8052050 7584050 recommender 8051990
2025-03-01T09:09:00Z emails 0 53080 52080 mailer 52080
2025-03-01T09:10:00Z orders 0 936400 792400 billing 936399
2025-03-01T09:10:00Z orders 0 936400 792400 search-index 926000
2025-03-01T09:10:00Z orders 0 936400 792400 fraud-check 936396
2025-03-01T09:10:00Z orders 1 1283310 1085310 billing 1283304
2025-03-01T09:10:00Z orders 1 1283310 1085310 search-index 1270110
2025-03-01T09:10:00Z orders 1 1283310 1085310 fraud-check 1271210
2025-03-01T09:10:00Z orders 2 619880 529880 billing 619869
2025-03-01T09:10:00Z orders 2 619880 529880 search-index 614380
2025-03-01T09:10:00Z orders 2 619880 529880 fraud-check 619874
2025-03-01T09:10:00Z clicks 0 8580200 8040200 warehouse 8184200
2025-03-01T09:10:00Z clicks 0 8580200 8040200 recommender 8508140
2025-03-01T09:10:00Z clicks 1 8067650 7599650 warehouse 7932450
2025-03-01T09:10:00Z clicks 1 8067650 7599650 recommender 8067590
2025-03-01T09:10:00Z emails 0 53200 52200 mailer 52080
