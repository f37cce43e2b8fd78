whisk 1-100 48cd26961c48
whisk 101-200 19074cdf8dd4
whisk 201-300 010914c36c1d
whisk 301-400 df9251ea49f1
whisk 401-500 bf0b2c9a84e3
whisk 501-600 fc4816abb9b0
whisk 601-700 a31577ca10c0
whisk 701-800 cb977d25a8e6
whisk 801-900 3f3ec13f8132
whisk 901-1000 1311f3894a73
whisk 1001-1100 5a8cafcd6455
whisk 1101-1200 b19a16a7b77a
whisk 1201-1300 6f88892661d3
whisk 1301-1400 a038f5aa8583
whisk 1401-1500 64c041ee33b0
whisk 1501-1600 021298237ddb
whisk 1601-1700 8ced28342cd6
whisk 1701-1800 b1f14133a4ce
whisk 1801-1900 9c333218e41a
whisk 1901-2000 1508259cb2fc
whisk 2001-2100 b03118ebcbf1
whisk 2101-2200 2d4f7944658e
whisk 2201-2300 6d37f5fe315a
whisk 2301-2400 f542239b3c32
whisk 2401-2500 cbf501dd5549
whisk 2501-2600 125f1200abaa
whisk 2601-2700 93442c524aad
whisk 2701-2800 c0aaea7b73ce
whisk 2801-2900 50debd407b00
whisk 2901-3000 30c5ae87db46
whisk 3001-3100 9592e7e3d4ef
whisk 3101-3200 f959080089b3
whisk 3201-3300 cbee23621035
whisk 3301-3400 c3e952dbf6f6
whisk 3401-3500 2264392b4a06
whisk 3501-3600 96137dd4a413
whisk 3601-3700 536f69325399
whisk 3701-3800 09769e8eaac3
whisk 3801-3900 a1540a1fc242
whisk 3901-4000 da2cf07bc191
whisk 4001-4100 62b48f6640ca
whisk 4101-4200 bc50b87cd5f6
whisk 4201-4300 879cb2df907a
whisk 4301-4400 0515cbb5865a
whisk 4401-4500 614df03d794e
whisk 4501-4600 e6e687477057
whisk 4601-4700 1a04ec9355ec
whisk 4701-4800 70a78cd6c69d
whisk 4801-4900 1d662c607316
whisk 4901-5000 73ab68a2b123
whisk 5001-5100 b1adf3a4a2ca
whisk 5101-5200 03071fd7042a
whisk 5201-5300 cd077fb37ba3
whisk 5301-5400 2228d4a140a8
whisk 5401-5500 5d87f21f1fdc
whisk 5501-5600 9f82487de76d
whisk 5601-5700 1ab05c7a4d0c
whisk 5701-5800 047a5f50c302
whisk 5801-5900 d10522605e53
whisk 5901-6000 b7a7582ca766
whisk 6001-6100 248fd0239955
whisk 6101-6200 7523bf050d13
whisk 6201-6300 26e6dd024adc
whisk 6301-6400 07ad1f677ca2
whisk 6401-6500 8181f494beb4
whisk 6501-6600 003345dcd1fd
whisk 6601-6700 83e6a28659c0
whisk 6701-6800 fe26dc9b3945
whisk 6801-6900 be674fa00280
whisk 6901-7000 1242cc6b5b61
whisk 7001-7100 0ae788c29178
whisk 7101-7200 ce5a4451e0fe
whisk 7201-7300 c04f1232147a
whisk 7301-7400 fd5099c795b8
whisk 7401-7500 82c6ab188e95
whisk 7501-7600 2c95ca7f5c65
whisk 7601-7700 e74d053fe4a7
whisk 7701-7800 525b9804323d
whisk 7801-7900 3771c2df013c
whisk 7901-8000 c82f185017e6
whisk 8001-8100 b410e4eb360e
whisk 8101-8200 c7b0ad7964f5
whisk 8201-8300 7b1940fbd5f4
whisk 8301-8400 1f1496b75af6
whisk 8401-8500 b27040950582
whisk 8501-8600 e6b88c45c453
whisk 8601-8700 8d5225bcd730
whisk 8701-8800 085ffb960769
whisk 8801-8900 4052c4baa7c6
whisk 8901-9000 65ae350c2f8c
whisk 9001-9100 0b15cb8c3bc8
whisk 9101-9200 1c3f7eb01ce0
whisk 9201-9300 adf574a808b5
whisk 9301-9400 630ecaccc4e7
whisk 9401-9500 0a8db36b06bd
whisk 9501-9600 f0e765ebfd9a
whisk 9601-9700 db13ef6cd40a
whisk 9701-9800 7c63d298a1fc
whisk 9801-9900 84563536800e
whisk 9901-9999 b7b5e9e8a459
lathe 1-100 8925ed27d01b
lathe 101-200 02afb98c55f3
lathe 201-300 ad3bae9e3878
lathe 301-400 a075e829f447
lathe 401-500 9589c02a9349
lathe 501-600 bf4f26ac1d48
lathe 601-700 b3bcf206b961
lathe 701-800 2225552e6010
lathe 801-900 44797bd77921
lathe 901-1000 906e07618671
lathe 1001-1100 7e84959c2aba
lathe 1101-1200 64024bd634b9
lathe 1201-1300 40d899b2f319
lathe 1301-1400 b554fe7d0bea
lathe 1401-1500 eea526c26a7c
lathe 1501-1600 7f12c1575ba9
lathe 1601-1700 c2fa80f9aec2
lathe 1701-1800 3a5088e51538
lathe 1801-1900 a3fc3d7c4e49
lathe 1901-2000 123cff6085e0
lathe 2001-2100 7a147a48d8f3
lathe 2101-2200 bfbc7062d675
lathe 2201-2300 0114cefcf3db
lathe 2301-2400 fc5eb958f247
lathe 2401-2500 788ec8b22980
lathe 2501-2600 0dd5f4093ca5
lathe 2601-2700 8a964011ca57
lathe 2701-2800 a6a117fedcf6
lathe 2801-2900 79f4da3a5da2
lathe 2901-3000 a95690cbb8a4
lathe 3001-3100 79e87fb44d81
lathe 3101-3200 a3942881464a
lathe 3201-3300 3e4fc7fed158
lathe 3301-3400 3b756c79ca93
lathe 3401-3500 3b234d95e6b6
lathe 3501-3600 996432db8329
lathe 3601-3700 9443c02d50c0
lathe 3701-3800 66e1e42f6cce
lathe 3801-3900 8888ae37288f
lathe 3901-4000 b2db9110718a
lathe 4001-4100 afa55523f45e
lathe 4101-4200 0fff4ebe3c7a
lathe 4201-4300 b3864efb7b30
lathe 4301-4400 e813faf8ab1c
lathe 4401-4500 857375f0e8b4
lathe 4501-4600 1329f209691e
lathe 4601-4700 a8607af8aac6
lathe 4701-4800 23bebd5c936d
lathe 4801-4900 f80324bb806c
lathe 4901-5000 df1cf7b6a90b
lathe 5001-5100 cb399c1e98b9
lathe 5101-5200 59a3042266e5
lathe 5201-5300 6209c1953b4e
lathe 5301-5400 87befcf6fabf
lathe 5401-5500 69c27212cbea
lathe 5501-5600 96e5ca437c2a
lathe 5601-5700 939eafa983fe
lathe 5701-5800 124022fcd954
lathe 5801-5900 12dd086c5873
lathe 5901-6000 1ad56f43befd
lathe 6001-6100 97175b9e9e03
lathe 6101-6200 89986db5ba1f
lathe 6201-6300 0bed4eb22bf7
lathe 6301-6400 0b2abfc9549d
lathe 6401-6500 b8b0f6419b97
lathe 6501-6600 2ddcb34eed33
lathe 6601-6700 35c07762c948
lathe 6701-6800 ceee7b25b284
lathe 6801-6900 4ffb0200bd96
lathe 6901-7000 2ec5863ec527
lathe 7001-7100 5b5ae15c2c4a
lathe 7101-7200 a5a093ccf0a1
lathe 7201-7300 198983aef23a
lathe 7301-7400 03bc4eecd0a8
lathe 7401-7500 6977b7d0519f
lathe 7501-7600 d3b8e11976e4
lathe 7601-7700 204cdf297386
lathe 7701-7800 64058a901201
lathe 7801-7900 a9c6052bb7e9
lathe 7901-8000 4f6d32cbd29b
lathe 8001-8100 fd1772434a76
lathe 8101-8200 dff8e9993728
lathe 8201-8300 8b667b56af68
lathe 8301-8400 804e2dc8957a
lathe 8401-8500 a69ef5b37d9a
lathe 8501-8600 6ac3bc9e4e2c
lathe 8601-8700 375b1998188a
lathe 8701-8800 246433cea9bc
lathe 8801-8900 fe49e75a0439
lathe 8901-9000 5db1d71d490f
lathe 9001-9100 ea8a8c2c9bfa
lathe 9101-9200 07d08dc38a0f
lathe 9201-9300 4cab2ca95df0
lathe 9301-9400 b5c6e629e45a
lathe 9401-9500 b71f3caf70ec
lathe 9501-9600 62e5595c9d18
lathe 9601-9700 2d2dd76fb7d4
lathe 9701-9800 b39e37d8963d
lathe 9801-9900 1877b990000a
lathe 9901-9999 ea13ecea50e0
loom 1-100 7adc73f1bc1b
loom 101-200 7581aeda2af5
loom 201-300 6dd31b2f05b4
loom 301-400 395903344fbb
loom 401-500 aaa7991a88a5
loom 501-600 dee23c9a9a8c
loom 601-700 cc2f850399f2
loom 701-800 c381826ab4a0
loom 801-900 8ec4bb88f1a5
loom 901-1000 d4d288a4e22f
loom 1001-1100 15f54be44afd
loom 1101-1200 ae51d97ebc1e
loom 1201-1300 ee6e8fdc5a70
loom 1301-1400 f1426c2b550a
loom 1401-1500 989f0b2a27e4
loom 1501-1600 654bff863012
loom 1601-1700 2c25d4731d88
loom 1701-1800 d88d96467d0e
loom 1801-1900 167993b42c39
loom 1901-2000 7b3c0ed3ab69
loom 2001-2100 0d5eec2929d5
loom 2101-2200 f724c209fd0d
loom 2201-2300 c1b5d20bb458
loom 2301-2400 72ec22170122
loom 2401-2500 a7da47eb8f93
loom 2501-2600 49dbffd979fc
loom 2601-2700 a8565b4607e4
loom 2701-2800 e2c022243f3c
loom 2801-2900 6a877595dce6
loom 2901-3000 23351dbebabd
loom 3001-3100 6dc69f1df041
loom 3101-3200 df1c730f8e3b
loom 3201-3300 6f3c06e5d95c
loom 3301-3400 fd5bbc26c687
loom 3401-3500 96829ccb34a8
loom 3501-3600 7989ede5cb95
loom 3601-3700 b7ba6fd36066
loom 3701-3800 4a3b6e9c80b6
loom 3801-3900 73c3e18a0e82
loom 3901-4000 5d9320bd5507
loom 4001-4100 da745e3fc5f1
loom 4101-4200 349c60aa7b05
loom 4201-4300 ccf952c3f592
loom 4301-4400 3cb8bbf63cda
loom 4401-4500 1f55a9747a77
loom 4501-4600 9e2b3cbab305
loom 4601-4700 d683af7ae563
loom 4701-4800 f541fd8c5097
loom 4801-4900 9cc93f90dcd5
loom 4901-5000 857deb60f5c3
loom 5001-5100 4d3c1c6e7e91
loom 5101-5200 e6920a38f19e
loom 5201-5300 fc6a185dfea2
loom 5301-5400 196c15246584
loom 5401-5500 47e863c08c93
loom 5501-5600 849b2eddf613
loom 5601-5700 177b18648436
loom 5701-5800 9e4a3956d8bc
loom 5801-5900 432cf8a55109
loom 5901-6000 eeb7b72f0d6f
loom 6001-6100 6e114a19ea0b
loom 6101-6200 981089e897d4
loom 6201-6300 ba0fb97529aa
loom 6301-6400 49dea182284b
loom 6401-6500 34d6ea4046d2
loom 6501-6600 d0ad6880e63c
loom 6601-6700 29165e50f824
loom 6701-6800 42a74f510df4
loom 6801-6900 3823c32686ba
loom 6901-7000 e19632666c99
loom 7001-7100 856d368005e0
loom 7101-7200 2823199025ab
loom 7201-7300 309c5eb0981d
loom 7301-7400 be2585dd07ed
loom 7401-7500 d084d5e6a194
loom 7501-7600 577c8b869678
loom 7601-7700 91b114457075
loom 7701-7800 5d3a9766271b
loom 7801-7900 6997c8bb4ec5
loom 7901-8000 35c9ca0178bd
loom 8001-8100 3c9d60a8f8db
loom 8101-8200 d8026a1dee88
loom 8201-8300 f1c4a45beaae
loom 8301-8400 9a19f6fa247f
loom 8401-8500 e15168533124
loom 8501-8600 a16f8afa0d81
loom 8601-8700 72dda1e6dbdb
loom 8701-8800 79d9f793a7a1
loom 8801-8900 ff4571110842
loom 8901-9000 8c5e45d1ae07
loom 9001-9100 2ef3cbeffc81
loom 9101-9200 49eeeb54f561
loom 9201-9300 f2a1c453fb78
loom 9301-9400 55c67295d774
loom 9401-9500 3a30585ae459
loom 9501-9600 5225cb80b56f
loom 9601-9700 8fc10c546775
loom 9701-9800 17bd8f164328
loom 9801-9900 f2da7fcf5fdc
loom 9901-9999 023e764195d5
orrery 1-100 6b35f5fb0b93
orrery 101-200 337d3f4e2a2c
orrery 201-300 bfb066b0c41b
orrery 301-400 189059f2b4b8
orrery 401-500 9a0f5c3b1640
orrery 501-600 4504109c41cf
orrery 601-700 64becfb679cc
orrery 701-800 a2898c37174f
orrery 801-900 43bb335915ee
orrery 901-1000 c743e5809469
orrery 1001-1100 1c2487276175
orrery 1101-1200 bb1d214df7d8
orrery 1201-1300 f68b774d9f33
orrery 1301-1400 f0030616d733
orrery 1401-1500 0536aa7e840c
orrery 1501-1600 fb16b0c5a705
orrery 1601-1700 d1bd4580ecfb
orrery 1701-1800 a4f3f31affbf
orrery 1801-1900 38253dbf2f23
orrery 1901-2000 1fd940596077
orrery 2001-2100 6caa796e3201
orrery 2101-2200 764d1b38792f
orrery 2201-2300 c22322d2128f
orrery 2301-2400 0443e2a1af6b
orrery 2401-2500 b4de0e732f0f
orrery 2501-2600 1314b85ac02d
orrery 2601-2700 67a43fdcdbd1
orrery 2701-2800 f8b677965c41
orrery 2801-2900 a9f997990ea2
orrery 2901-3000 a35b5f36f247
orrery 3001-3100 5251f94e7499
orrery 3101-3200 cb645b44d9c5
orrery 3201-3300 37276b564006
orrery 3301-3400 cb4b1ee64fa8
orrery 3401-3500 62c6c68b2c0c
orrery 3501-3600 1759c2645cd9
orrery 3601-3700 24a46040e137
orrery 3701-3800 f86a0247d3da
orrery 3801-3900 80b22880a8d0
orrery 3901-4000 d67efbcdb365
orrery 4001-4100 83404360d476
orrery 4101-4200 a6564b19e54e
orrery 4201-4300 190b6de58658
orrery 4301-4400 f38c784b351f
orrery 4401-4500 ef04c7083bf1
orrery 4501-4600 bfe21fd4cc44
orrery 4601-4700 375c9729a136
orrery 4701-4800 a0eb347476e5
orrery 4801-4900 db0c2c45949c
orrery 4901-5000 51529eb9a188
orrery 5001-5100 8cb4dea3c0ae
orrery 5101-5200 097714abc3db
orrery 5201-5300 a38eb2908b01
orrery 5301-5400 7766626274e7
orrery 5401-5500 0b9c395f1508
orrery 5501-5600 32407770f1d8
orrery 5601-5700 ad454370b231
orrery 5701-5800 cdae7ef63f32
orrery 5801-5900 8df480a21f24
orrery 5901-6000 e9ae67d2147e
orrery 6001-6100 aa470ffc7155
orrery 6101-6200 a9f46b4faef5
orrery 6201-6300 fe23c5e9eb86
orrery 6301-6400 6b353c3ee9e4
orrery 6401-6500 8d42752fabd8
orrery 6501-6600 69304d2e4db1
orrery 6601-6700 39cda9e44d27
orrery 6701-6800 d1b522d69008
orrery 6801-6900 f9850a500094
orrery 6901-7000 a01535237624
orrery 7001-7100 b6758003a035
orrery 7101-7200 cdd29b219a1d
orrery 7201-7300 a96330ed7bb3
orrery 7301-7400 dbedaf859e4d
orrery 7401-7500 8ecce0790ab5
orrery 7501-7600 f892f8e89283
orrery 7601-7700 0c6f0d7795cc
orrery 7701-7800 19dab968910d
orrery 7801-7900 e6fc62e47dd3
orrery 7901-8000 6da5536150fb
orrery 8001-8100 dbd3bb4f4021
orrery 8101-8200 c85c8b65fe13
orrery 8201-8300 e21057df85bd
orrery 8301-8400 760a034854c3
orrery 8401-8500 4727dec93ae6
orrery 8501-8600 57890654dddb
orrery 8601-8700 a9b034c7ac34
orrery 8701-8800 3ca1109df260
orrery 8801-8900 5bf83ab76b09
orrery 8901-9000 b7eb23bda5a3
orrery 9001-9100 7559837eb4d8
orrery 9101-9200 b5eafa04dcac
orrery 9201-9300 18884693b658
orrery 9301-9400 06dae3f47c7a
orrery 9401-9500 bf6a9f6590be
orrery 9501-9600 0f7e2b0c51bd
orrery 9601-9700 edbc130ca137
orrery 9701-9800 dfacb1e950d6
orrery 9801-9900 f0b15fddd5fe
orrery 9901-9999 0ac7206751e3
