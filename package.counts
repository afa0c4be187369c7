@./buckets
=Buckets_add#098a4a03 564e4ac9 1048576 2ded8095077be11e801b748000010100018010dd80000180000101bf0d8060e47f10dd7ecb107a0000019e0e7a5e5c7da5c47e93a281b78281000001
=Buckets_add#2c3a0186 ddf247fc 1048576 2ded8095077be11e7fabc380000101000180bf0d8060e47f10dd7ecb107a0000019e0e7a5e5c7da5c47e93a280b78280000001
=Buckets_block_depth#6641b631 dff9d217 65536 39ea80
=Buckets_block_depth#ba17420e dff9d217 65536 39ea80
=Buckets_entries_at#684b9df0 9bb6c579 32768 8eca801b7480d157801b7485421e841b7484585b84bb34841b748c34508ce9978c1b748c585b8c00018c52208c00018bba37881b7488585b88000188c93b8c1b7490bb3490bb348c54c880bb34010001801b748a826789000188ba37871b7487585b87000187bb3489000080
=Buckets_entries_at#70d717d2 9bb6c579 32768 8eca801b7480d157801b7485421e841b7484585b84bb34841b748c34508ce9978c1b748c585b8c00018c52208c00018bba37881b7488585b88000188c93b8c1b7490bb3490bb348c54c880bb34010001801b748a826789000188ba37871b7487585b87000187bb3489000080
=Buckets_migrate#52c99fa5 f434fd34 262144 4d3b80ad0e80fc720110dd8000006810dd80ea3e8078fe821b7485ad38851b7483cb10836eb58360e48310dd01cb10010000019e0e015e5c01a5c401000183000001000185733f80a3b883da0c821b7481cb1081cdcb81000001bf0d8260e48210dd7fcb10010000019e0e01e9087fa5c47f000182000081
=Buckets_migrate#530dcfc5 f434fd34 262144 4d3b80ad0e80fc720110dd8000006710dd80ea3e8078fe801b7485ad38841b7482cb10826eb58260e48210dd01cb10010000019e0e015e5c01a5c401000182000001000184733f80a3b883da0c821b7480cb1080cdcb80000001bf0d8260e48110dd7ecb10010000019e0e01e9087ea5c47e000182000080
=Buckets_migrate_run#6583e37f 2f30aee2 262144 8dea801b7482618f80ffa18000000146ba81ad0e6f000081
=Buckets_migrate_run#e3608e0b 2f30aee2 262144 8dea801b7482618f80ffa18000000146ba80ad0e6e000080
=Buckets_next_cursor#ac68b812 334d6c9c 32768 bda280b78280000001
=Buckets_next_cursor#f79d9c55 334d6c9c 32768 bda280b78280000001
=Buckets_remove#b50704bb 5f6314a0 524288 1b7480585b8045627970f680efa680000101000180000080000001000001000001
=Buckets_remove#e63a6415 5f6314a0 524288 1b7480585b8045627970f680efa680000180000101000080000001000001000001
=Buckets_take_lane#08f556c6 d9b0158d 524288 8c0980d2de7c000080
=Buckets_take_lane#1dd257ab d9b0158d 524288 8c0980d2de7c000080
=Buckets_take_node#b5e194d7 4d2bd9e0 131072 599c8010dd8000017e00018000017ae2ae7c97b67997b67a000080
=Buckets_take_node#cc4c1e6f 4d2bd9e0 131072 599c8010dd8000017e00018000017ae2ae7c97b67997b67a000080
=Group_new#2f2d23fb 00000000 262144 000080
=Group_new#defd4262 00000000 262144 000080
@./hashing
=Hashable_to_packed_key#b0ec2810 00000000 8388608 000080
@./segmented
=Segmented_push#0ca0ab67 cd9e9d23 262144 11bc8044e76e3f5e80b78280000001
=Segmented_push#3af95fa8 cd9e9d23 262144 11bc8044e76f3f5e80b78280000001
=Segmented_push#c1f99920 cd9e9d23 262144 11bc8044e76f3f5e80b78282000001
=Segmented_push#c4ced750 cd9e9d23 131072 11bc8044e7703f5e80b78280000001
@./stripedmap
=Stripe_arrive#8fb9f8fc bee0df64 262144 d0788000005b84d98000028000017e00017e000080000001000001
=Stripe_arrive#f9ce6841 bee0df64 262144 d0788000005b84d98000028000017e00017e000080000001000001
=Stripe_batch_at#93d0ae99 29042dca 32768 10dd803e800100000130fd80
=Stripe_batch_at#a0e9ae0d 29042dca 32768 10dd803e800100000130fd80
=Stripe_begin_move#07cca19d 4390177e 524288 000380585b80a28701cb1001e2f10110dd01036e013211011dcd80e054011b7401585b0195c6011b7401585b0186e1011b7401585b01c50e011b7401585b01a7fe011b7401585b010001012ded80950701e11e8086e1801b7480585b801b7480000101000180c889801b74859373859be980a3b880d36e7e10dd7e00017e00017e00010100010100027e00017ecb1d5e0000013f3b7e00017e000178a3b87aba377a1b747a585b7a82677a00047810dd7800017800017800010100010100027827897800000100017800017310dd8010dd7e00006793a27e75697e0aa47e937b7800027e00017e00017800027e00017e00017800047e00020100010100027e00017e00047e000101988c0100017e988c7800047e00010100010100017e00017800007e0000010000010000012a327e000001
=Stripe_begin_move#7ffe5218 7112afd0 524288 e8e280585b80f70e011dcd80e054011b7401585b0195c6011b7401585b0186e1011b7401585b01c50e011b7401585b01a7fe011b7401585b010001012ded80950701e11e8086e1801b7480585b80af01801b74859373859be980a3b880d36e7e10dd01585b01000101253e7e00010100027e00017ecb1d010000013f3b7e00017e000178a3b87aba377a1b747a585b7a82677a00047810dd01585b01000101253e7800010100027827897800000100017800017310dd8010dd7e00006993a27e75697e0aa47e937b7800027e00017e00017800027e00017e00017800047e00027e00017e00020100010100047e00017e988c78000101988c0100047e00017e00017800010100010100007e0000010000010000012a327e000001
=Stripe_end_move#2fec272d 4fdedfe4 262144 10dd803e8080000280947c7ee054011b7401585b0195c6011b7401585b0186e1011b7401585b01c50e011b7401585b01a7fe011b7401585b010001012ded7e950701e11e7e86e17e1b747e585b7e1b747e00010100017ec8897e1b74839373839be97ea3b87ed36e7e10dd7e00017e00017e00010100010100027e00017ecb1d5b0000013f3b77000101000177a3b879ba37791b7479585b7982677900047710dd7700017700017700010100010100027727897700000100017700010110dd7e585b7e000001000080000062000069
=Stripe_end_move#d8371a5d f1ec68f1 262144 10dd803e8080000280947c7ee054011b7401585b0195c6011b7401585b0186e1011b7401585b01c50e011b7401585b01a7fe011b7401585b010001012ded7e950701e11e7e86e17e1b747e585b7eaf017e1b74839373839be97ea3b87ed36e7e10dd01585b01000101253e7e00010100027e00017ecb1d010000013f3b77000101000177a3b879ba37791b7479585b7982677900047710dd01585b01000101253e7700010100027727897700000100017700010110dd7e585b7e00000100008000005f00006a
=Stripe_get#9411a6ee 95c55c39 8388608 000380585b80a28701cb1001e2f10110dd01036e01321101cad98010dd6900020100010100016900017f10dd7f000001947c7fe054011b7401585b0195c6011b7401585b0186e1011b7401585b01c50e011b7401585b01a7fe011b7401585b010001012ded7f950701e11e7f86e17f1b747f585b7f1b747f00010100017fc8897f1b74859373849be980a3b880d36e7e10dd7e00017e00017e00010100010100027e00017ecb1d5c0000013f3b7e00017e000178a3b87aba377a1b747a585b7a82677a00047810dd7800017800017800010100010100027827897800000100017900017310dd801b747e0aa47e937b7800027e00017e00017800027e00017e00017800047e00020100010100027e00017e00047e988c01988c0100017e988c7800047e00010100010100017e00017800017e00000100000100017e56f47f00027f7d970100017f00007f000001
=Stripe_get#c89f84f6 cc4f69b4 8388608 e8e280585b80f70e01cad98010dd6b10dd0100010100016b00018010dd80000001947c80e054011b7401585b0195c6011b7401585b0186e1011b7401585b01c50e011b7401585b01a7fe011b7401585b010001012ded80950701e11e8086e1801b7480585b80af017f1b74859373849be97fa3b880d36e7e10dd01585b01000101253e7e00010100027e00017ecb1d5d0000013f3b7e00017e000178a3b87aba377a1b747a585b7a82677a00047810dd01585b01000101253e7800010100027827897800000100017900017310dd7f1b747e0aa47e937b7800027e00017e00017800027e00017e00017800047e00027e00017e00020100010100047e00017e988c78000101988c0100047e00017e00017800010100010100017e00000100000100017e56f47f00027f7d970100017f00007f000001
=Stripe_help_grow#036f4943 0a83530d 8388608 56f4800002807d9765000180000280585b77000080
=Stripe_help_grow#061a832e 0a83530d 4194304 56f4800002807d9766000180000280585b76000080
=Stripe_insert#50a5fe9f 3da4890d 2097152 000380585b80a28701cb1001e2f10110dd01036e01321101cad98010dd6700020100010100016700018010dd80000001947c80e0547a1b747a585b7a95c67a1b747a585b7a86e17a1b747a585b7ac50e7a1b747a585b7aa7fe7a1b747a585b7900017a2ded8095077ae11e7f86e1801b7480585b801b7480000101000180c889801b74859373849be97fa3b87fd36e7b10dd7b00017b00017b00010100010100027b00017bcb1d5b0000013f3b7f00017e000177a3b87aba37791b7479585b7982677900047510dd7500017500017500010100010100027527897500000100017900017500037f1b747c0aa47b937b7500027c00017b00017500027c00017b00017500047c00020100010100027c00017c00047c988c01988c0100017b988c7593367c00010100010100017b00017500017c00000100000143af7f2a3280000001000001
=Stripe_insert#778c3ba1 d36dc45b 2097152 e8e280585b80f70e01cad98010dd6810dd0100010100016800018010dd80000001947c80e0547a1b747a585b7a95c67a1b747a585b7a86e17a1b747a585b7ac50e7a1b747a585b7aa7fe7a1b747a585b7900017a2ded8095077ae11e7f86e17f1b747f585b7faf017f1b74849373849be97fa3b87fd36e7c10dd01585b01000101253e7c00010100027c00017ccb1d5c0000013f3b7e00017e000177a3b87aba377a1b747a585b7a82677a00047510dd01585b01000101253e7500010100027527897500000100017900017500037f1b747c0aa47c937b7500027c00017c00017500027c00017c00017500047c00027c00017c00020100010100047c00017c988c75000101988c0193367c00017c00017500010100010100017c00000100000143af7e2a327f000001000001
=Stripe_insert_new#5e2b4db4 fad0fdef 262144 e8e280585b80f70e01cad98010dd7410dd0100010100017400018010dd80000001947c80e054011b7401585b0195c6011b7401585b0186e1011b7401585b01c50e011b7401585b01a7fe011b7401585b010001012ded80950701e11e8086e1801b7480585b80af01801b74859373859be980a3b880d36e7e10dd01585b01000101253e7e00010100027e00017ecb1d5d0000013f3b7e00017e000178a3b87aba377a1b747a585b7a82677a00047810dd01585b01000101253e7800010100027827897800000100017800017310dd8043af7e1a7080000001
=Stripe_insert_new#b044dd2b 6508b652 262144 000380585b80a28701cb1001e2f10110dd01036e01321101cad98010dd7400020100010100017400018010dd80000001947c80e054011b7401585b0195c6011b7401585b0186e1011b7401585b01c50e011b7401585b01a7fe011b7401585b010001012ded80950701e11e8086e1801b7480585b801b7480000101000180c889801b74859373859be980a3b880d36e7e10dd7e00017e00017e00010100010100027e00017ecb1d5d0000013f3b7e00017e000178a3b87aba377a1b747a585b7a82677a00047810dd7800017800017800010100010100027827897800000100017800017310dd8043af7e1a7080000001
=Stripe_load#2227c207 ef35945d 16777216 4dd980b78280000001
=Stripe_load#ce118811 ef35945d 8388608 4dd980b78280000001
=Stripe_remove#1bed090d 55da0f3a 524288 000380585b80a28701cb1001e2f10110dd01036e01321101cad98010dd6900020100010100016900018010dd80000001947c80e054011b7401585b0195c6011b7401585b0186e1011b7401585b01c50e011b7401585b01a7fe011b7401585b010001012ded80950701e11e8086e1801b7480585b801b7480000101000180c889801b74859373859be980a3b880d36e7e10dd7e00017e00017e00010100010100027e00017ecb1d5c0000013f3b7e00017e000178a3b87aba377a1b747a585b7a82677a00047810dd7800017800017800010100010100027827897800000100017800017310dd80585b7e00017e2a3280000001
=Stripe_remove#945ea404 f41f7ad2 524288 e8e280585b80f70e01cad98010dd6a10dd0100010100016a00018010dd80000001947c80e054011b7401585b0195c6011b7401585b0186e1011b7401585b01c50e011b7401585b01a7fe011b7401585b010001012ded80950701e11e8086e1801b7480585b80af01801b74859373859be980a3b880d36e7e10dd01585b01000101253e7e00010100027e00017ecb1d5d0000013f3b7e00017e000178a3b87aba377a1b747a585b7a82677a00047810dd01585b01000101253e7800010100027827897800000100017800017310dd80585b7e00017e2a3280000001
=Stripe_update#a3ac9d65 f4ce9eac 4194304 000380585b80a28701cb1001e2f10110dd01036e01321101cad98010dd6900020100010100016900018010dd80000001947c80e054011b7401585b0195c6011b7401585b0186e1011b7401585b01c50e011b7401585b01a7fe011b7401585b010001012ded80950701e11e8086e1801b7480585b801b7480000101000180c889801b74859373849be980a3b880d36e7e10dd7e00017e00017e00010100010100027e00017ecb1d5d0000013f3b7e00017e000178a3b87aba377a1b747a585b7a82677a00047810dd7800017800017800010100010100027827897800000100017800017310dd801b747e0aa47e937b7800027e00017e00017800027e00017e00017800047e00020100010100027e00017e00047e988c01988c0100017e988c7800047e585b01585b01585b7e585b7800017e0000010000011a7080000001
=Stripe_update#ac287421 3d7ff073 4194304 e8e280585b80f70e01cad98010dd6b10dd0100010100016b00018010dd80000001947c80e054011b7401585b0195c6011b7401585b0186e1011b7401585b01c50e011b7401585b01a7fe011b7401585b010001012ded80950701e11e8086e1801b7480585b80af01801b74859373849be980a3b880d36e7e10dd01585b01000101253e7e00010100027e00017ecb1d5d0000013f3b7e00017e000178a3b87aba377a1b747a585b7a82677a00047810dd01585b01000101253e7800010100027827897800000100017800017310dd801b747e0aa47e937b7800027e00017e00017800027e00017e00017800047e00027e00017e00020100010100047e00017e988c78000101988c0100047e585b7e585b78585b01585b0100017e0000010000011a7080000001
=for_each#30a3b3f4 574cb97e 4 585b801b748c1b749a00019a84d99a00019a1b74aa0004aa495b011b74aaf578aaabc3010001010001010001010001aaabc3aa0001aaabc30100010110ddaa0001aa00018010ddaa495baa000001000001bb34aa00000100019a43af01000001bb348c000080
=for_each#78598ba3 2a5f9569 4 585b801b748c1b749a00019a84d99a00019a1b74aa0004aa495baaabc3013f7e01000001bb34aa00000100019a43af01000001bb348c000080
=get#17785c66 c4d3c55f 4194304 e8e280585b01f70e8038878084d980000281585b0100008143af01000001000001
=get#8b4cc9bf 89096ae9 8388608 000380585b01a28780cb1083e2f18210dd80036e0132118038878084d980000281585b0100008143af01000001000001
=insert#91f035d5 f89bffca 2097152 000180000380585b01a28780cb1083e2f18210dd80036e013211800c068000008043af01000001000001
=insert#d67a75bb d3fed9de 2097152 000180e8e280585b01f70e800c068000008043af01000001000001
=move#c0c40b60 df3ceded 524288 10dd80abc35a00000100005ae8e280585b01f70e80263a80585b01f70e8038878000018084d98010dd8000017e84d97e0cf17e00007c00007c00000143af0100000100007e43af69000001000001000001
=move#de8149a0 43650363 524288 000280abc35a00000100005a000380585b01a28780cb1083e2f18210dd80036e01321180f6d380585b01a28780cb1083e2f18210dd80036e0132118038878000018084d98010dd8000017e84d97e0cf17e00007c00007c00000143af0100000100007e43af67000001000001000001
=remove#e23e98f6 f89bffca 524288 000180000380585b01a28780cb1083e2f18210dd80036e013211800c068000008043af01000001000001
=remove#f07da5c8 d3fed9de 524288 000180e8e280585b01f70e800c068000008043af01000001000001
=unpack#3c2841b3 59304aae 4194304 10dd80000080000001
=update#0163defe f89bffca 4194304 000180000380585b01a28780cb1083e2f18210dd80036e013211800c068000008043af01000001000001
=update#0196b79d d3fed9de 2097152 000180e8e280585b01f70e800c068000008043af01000001000001
