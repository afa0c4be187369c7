@./buckets
=Buckets_add#098a4a03 de874b86 2097152 2ded8095077be11e7f1b748000010100018010dd80000180000101beec809db37e96b67ecb107a0000014f397a62ea7d8b987e93a280b78280000001
=Buckets_add#2c3a0186 23c0ae06 2097152 2ded8095077be11e7fabc380000101000180beec809db37e96b67ecb107a0000014f397a62ea7d8b987e93a280b78280000001
=Buckets_block_depth#6641b631 dff9d217 65536 39ea80
=Buckets_block_depth#ba17420e dff9d217 65536 39ea80
=Buckets_entries_at#684b9df0 b6fbf611 32768 345f80585b8026df80585b01000080
=Buckets_entries_at#70d717d2 b6fbf611 32768 345f80585b8026df80585b01000080
=Buckets_migrate#52c99fa5 a06c4410 262144 82c08014bc80ad0e80fc7201c4088010dd80cb6b80c88980a3b8836c93827d9780000180000282beec809db38096b672cb10010000014f390162ea728b9872000180a5c480000182164f801b748472e0847d9782000182000284beec82614f8296b67bcb10010000014f390162ea7bdc527b000182000184000180a42680ad0e6e000080000001
=Buckets_migrate#530dcfc5 a06c4410 262144 82c08014bc80ad0e80fc7201c4088010dd80cb6b80c88980a3b8836c93827d9780000180000282beec809db38096b672cb10010000014f390162ea728b9872000180a5c480000182164f801b748472e0847d9782000182000284beec82614f8296b67bcb10010000014f390162ea7bdc527b000182000184000180a42680ad0e6e000080000001
=Buckets_migrate_run#6583e37f 3ec4d4da 262144 11cb801b7482585b80000080
=Buckets_migrate_run#e3608e0b 3ec4d4da 262144 11cb801b7482585b80000080
=Buckets_next_cursor#ac68b812 334d6c9c 32768 bda280b78280000001
=Buckets_next_cursor#f79d9c55 334d6c9c 32768 bda280b78280000001
=Buckets_remove#b50704bb c4faff77 524288 d17180efa680000101000180000080000001000001000001
=Buckets_remove#e63a6415 c4faff77 524288 d17180efa680000180000101000080000001000001000001
@./groups
=Groups_add_group#7a5bb85e 05b239f3 262144 396880
=Groups_add_group#bf5665fd 05b239f3 262144 396880
=Groups_copy_entries#57ade647 62a8d483 32768 a83b801b748586e1841b7484585b84bb34843ae3801b748c34508ce9978c1b748c585b8c00018c52208c00018bba37881b7488585b88000188c93b8c1b7490bb3490bb348c0001801b748a826789000188ba37871b7487585b87000187bb3489000080
=Groups_copy_entries#baf19529 62a8d483 32768 a83b801b748586e1841b7484585b84bb34843ae3801b748c34508ce9978c1b748c585b8c00018c52208c00018bba37881b7488585b88000188c93b8c1b7490bb3490bb348c0001801b748a826789000188ba37871b7487585b87000187bb3489000080
=Groups_remove#17887d3a 88d572d6 1048576 d863806c587e4f547e00017b12167e14c77ccdcb7c464b7a00007a
=Groups_remove#a3a89473 88d572d6 1048576 d863806c587e4f547e00017b12167e14c77ccdcb7c464b7a00007a
@./hashing
=Hashable_to_packed_key#b0ec2810 00000000 16777216 000080
@./segmented
=Segmented_push#0ca0ab67 f95c6ba9 262144 b5538044e76e3f5e80b78280000001
=Segmented_push#3af95fa8 f95c6ba9 262144 b5538044e76f3f5e80b78280000001
=Segmented_push#c1f99920 f95c6ba9 262144 b5538044e76e3f5e80b78280000001
=Segmented_push#c4ced750 f95c6ba9 262144 b5538044e76f3f5e80b78280000001
@./stripedmap
=Stripe_arrive#8fb9f8fc bee0df64 262144 d0788000005b84d98000028000017e00017e000080000001000001
=Stripe_arrive#f9ce6841 bee0df64 262144 d0788000006184d98000028000017e00017e000080000001000001
=Stripe_batch_at#93d0ae99 29042dca 32768 10dd803e800100000130fd80
=Stripe_batch_at#a0e9ae0d 29042dca 32768 10dd803e800100000130fd80
=Stripe_begin_move#07cca19d 9aea4526 524288 000380585b80a28701cb1001e2f10110dd01036e013211011dcd80e054011b7401585b0195c6011b7401585b0186e1011b7401585b01c50e011b7401585b01a7fe011b7401585b010001012ded80950701e11e8086e1801b7480585b801b7480000101000180c889801b74859373859be980a3b880b8cf7e10dd7e00017e00017e10dd0100010100010100010100027e00017ecb1d5f0000013f3b7e00017e000178a3b87aba377a1b747a585b7a82677a00047810dd7800017800017810dd0100010100010100010100027800017800000100017800017410dd7827897800017410dd8010dd7e00006993a27e75697e100a7e00027e00010100017e00027e00010100017e00017e00000100000198f67800027800010100017800017800007e0000010000010000012a327e000001
=Stripe_begin_move#7ffe5218 8fea2693 524288 e8e280585b80f70e011dcd80e054011b7401585b0195c6011b7401585b0186e1011b7401585b01c50e011b7401585b01a7fe011b7401585b010001012ded80950701e11e8086e1801b7480585b80af01801b74859373859be980a3b880b8cf7e10dd01585b0100010110dd7e253e7e00010100010100027e00017ecb1d5a0000013f3b7e00017e000178a3b87aba377a1b747a585b7a82677a00047810dd01585b0100010110dd78253e7800010100010100027800017800000100017800017410dd7827897800017410dd8010dd7e00006993a27e75697e100a7e00027e00017e00010100027e00017e00010100017e00000100000198f67800027800017800010100017800007e0000010000010000012a327e000001
=Stripe_end_move#2fec272d 802f3c17 262144 10dd803e8080000280947c7ee054011b7401585b0195c6011b7401585b0186e1011b7401585b01c50e011b7401585b01a7fe011b7401585b010001012ded7e950701e11e7e86e17e1b747e585b7e1b747e00010100017ec8897e1b74839373839be97ea3b87eb8cf7e10dd7e00017e00017e10dd0100010100010100010100027e00017ecb1d010000013f3b77000101000177a3b879ba37791b7479585b7982677900047710dd7700017700017710dd0100010100010100010100027700017700000100017700010110dd7727897700010110dd7e585b7e00000100008000006000006a
=Stripe_end_move#d8371a5d 29732219 262144 10dd803e8080000280947c7ee054011b7401585b0195c6011b7401585b0186e1011b7401585b01c50e011b7401585b01a7fe011b7401585b010001012ded7e950701e11e7e86e17e1b747e585b7eaf017e1b74839373839be97ea3b87eb8cf7e10dd01585b0100010110dd7e253e7e00010100010100027e00017ecb1d010000013f3b77000101000177a3b879ba37791b7479585b7982677900047710dd01585b0100010110dd77253e7700010100010100027700017700000100017700010110dd7727897700010110dd7e585b7e00000100008000006200006b
=Stripe_get#9411a6ee c367b4fc 8388608 000380585b80a28701cb1001e2f10110dd01036e01321101cad98010dd6a00020100010100016a00018010dd80000001947c80e054011b7401585b0195c6011b7401585b0186e1011b7401585b01c50e011b7401585b01a7fe011b7401585b010001012ded80950701e11e8086e1801b7480585b801b7480000101000180c889801b74859373849be980a3b880b8cf7e10dd7e00017e00017e10dd0100010100010100010100027e00017ecb1d5d0000013f3b7e00017e000178a3b87aba377a1b747a585b7a82677a00047810dd7800017800017810dd0100010100010100010100027800017800000100017900017410dd7827897800017410dd801b747e100a7e00027e00010100017e00027e00010100017e00017e00000100000198f67800027800010100017800017800017e00000100000100017e56f4800002807d9701000180000080000001
=Stripe_get#c89f84f6 72e86169 8388608 e8e280585b80f70e01cad98010dd6b10dd0100010100016b00018010dd80000001947c80e054011b7401585b0195c6011b7401585b0186e1011b7401585b01c50e011b7401585b01a7fe011b7401585b010001012ded80950701e11e8086e1801b7480585b80af01801b74859373849be980a3b880b8cf7e10dd01585b0100010110dd7e253e7e00010100010100027e00017ecb1d5b0000013f3b7e00017e000178a3b87bba377a1b747a585b7a82677a00047810dd01585b0100010110dd78253e7800010100010100027800017800000100017900017410dd7827897800017410dd801b747e100a7e00027e00017e00010100027e00017e00010100017e00000100000198f67800027800017800010100017800017e00000100000100017e56f4800002807d9701000180000080000001
=Stripe_help_grow#036f4943 0a83530d 8388608 56f4800002807d9765000180000280585b77000080
=Stripe_help_grow#061a832e 0a83530d 8388608 56f4800002807d9765000180000280585b77000080
=Stripe_insert#50a5fe9f a9d2f83c 2097152 000380585b80a28701cb1001e2f10110dd01036e01321101cad98010dd6700020100010100016700018010dd80000001947c80e0547b1b747b585b7b95c67b1b747b585b7b86e17b1b747b585b7bc50e7b1b747a585b7aa7fe7a1b747a585b7900017a2ded8095077ae11e7f86e1801b7480585b801b7480000101000180c889801b74859373849be980a3b880b8cf7b10dd7b00017b00017b10dd0100010100010100010100027b00017bcb1d5c0000013f3b7f00017f000177a3b87aba377a1b747a585b7a82677a00047510dd7500017500017510dd0100010100010100010100027500017500000100017900017510dd7727897500017500038003ed7c9f4f75000275000101000175585b75000001000001100a7b00027b00010100017b00027b00010100017b585b7b00017c00000100000143af7f2a3280000001000001
=Stripe_insert#778c3ba1 d933df35 2097152 e8e280585b80f70e01cad98010dd6810dd0100010100016800018010dd80000001947c80e0547b1b747b585b7b95c67b1b747b585b7b86e17b1b747b585b7bc50e7a1b747a585b7aa7fe7a1b747a585b7900017a2ded8095077ae11e7f86e1801b7480585b80af01801b74859373849be980a3b880b8cf7b10dd01585b0100010110dd7b253e7b00010100010100027b00017bcb1d5c0000013f3b7f00017f000177a3b87aba377a1b747a585b7a82677a00047510dd01585b0100010110dd75253e7500010100010100027500017500000100017900017510dd7727897500017500038003ed7c9f4f75000275000175000101585b75000001000001100a7b00027b00017b00010100027b00017b000101585b7b00017c00000100000143af7f2a3280000001000001
=Stripe_insert_new#5e2b4db4 545f0f3a 262144 e8e280585b80f70e01cad98010dd7410dd0100010100017400018010dd80000001947c80e054011b7401585b0195c6011b7401585b0186e1011b7401585b01c50e011b7401585b01a7fe011b7401585b010001012ded80950701e11e8086e1801b7480585b80af01801b74859373859be980a3b880b8cf7e10dd01585b0100010110dd7e253e7e00010100010100027e00017ecb1d010000013f3b7e00017e000178a3b87aba377a1b747a585b7a82677a00047810dd01585b0100010110dd78253e7800010100010100027800017800000100017800017310dd7827897800017310dd8043af7e1a7080000001
=Stripe_insert_new#b044dd2b 18089351 262144 000380585b80a28701cb1001e2f10110dd01036e01321101cad98010dd7400020100010100017400018010dd80000001947c80e054011b7401585b0195c6011b7401585b0186e1011b7401585b01c50e011b7401585b01a7fe011b7401585b010001012ded80950701e11e8086e1801b7480585b801b7480000101000180c889801b74859373859be980a3b880b8cf7e10dd7e00017e00017e10dd0100010100010100010100027e00017ecb1d010000013f3b7e00017e000178a3b87aba377a1b747a585b7a82677a00047810dd7800017800017810dd0100010100010100010100027800017800000100017900017410dd7827897800017410dd8043af7e1a7080000001
=Stripe_load#2227c207 ef35945d 16777216 4dd980b78280000001
=Stripe_load#ce118811 ef35945d 16777216 4dd980b78280000001
=Stripe_remove#1bed090d 001c416d 524288 000380585b80a28701cb1001e2f10110dd01036e01321101cad98010dd6a00020100010100016a00018010dd80000001947c80e054011b7401585b0195c6011b7401585b0186e1011b7401585b01c50e011b7401585b01a7fe011b7401585b010001012ded80950701e11e8086e1801b7480585b801b7480000101000180c889801b74859373859be980a3b880b8cf7e10dd7e00017e00017e10dd0100010100010100010100027e00017ecb1d5d0000013f3b7e00017e000178a3b87aba377a1b747a585b7a82677a00047710dd7700017700017710dd0100010100010100010100027700017700000100017800017310dd7827897700017310dd80585b7e00017e2a3280000001
=Stripe_remove#945ea404 23cd8f92 524288 e8e280585b80f70e01cad98010dd6b10dd0100010100016b00018010dd80000001947c80e054011b7401585b0195c6011b7401585b0186e1011b7401585b01c50e011b7401585b01a7fe011b7401585b010001012ded80950701e11e8086e1801b7480585b80af01801b74859373859be980a3b880b8cf7e10dd01585b0100010110dd7e253e7e00010100010100027e00017ecb1d5a0000013f3b7e00017e000178a3b87aba377a1b747a585b7a82677a00047810dd01585b0100010110dd78253e7800010100010100027800017800000100017900017410dd7827897800017410dd80585b7e00017e2a3280000001
=Stripe_update#a3ac9d65 c9a4f22e 4194304 000380585b80a28701cb1001e2f10110dd01036e01321101cad98010dd6a00020100010100016a00018010dd80000001947c80e054011b7401585b0195c6011b7401585b0186e1011b7401585b01c50e011b7401585b01a7fe011b7401585b010001012ded80950701e11e8086e1801b7480585b801b7480000101000180c889801b74859373859be980a3b880b8cf7e10dd7e00017e00017e10dd0100010100010100010100027e00017ecb1d5d0000013f3b7e00017e000178a3b87aba377a1b747a585b7a82677a00047810dd7800017800017810dd0100010100010100010100027800017800000100017800017410dd7827897800017410dd801b747e100a7e00027e00010100017e00027e585b01585b7e43af7e00000100000198f678000278585b01585b78ba8a78585b7e0000010000011a7080000001
=Stripe_update#ac287421 6f032aca 4194304 e8e280585b80f70e01cad98010dd6b10dd0100010100016b00018010dd80000001947c80e054011b7401585b0195c6011b7401585b0186e1011b7401585b01c50e011b7401585b01a7fe011b7401585b010001012ded80950701e11e8086e1801b7480585b80af01801b74859373859be980a3b880b8cf7e10dd01585b0100010110dd7e253e7e00010100010100027e00017ecb1d5d0000013f3b7e00017e000178a3b87aba377a1b747a585b7a82677a00047810dd01585b0100010110dd78253e7800010100010100027800017800000100017900017410dd7827897800017410dd801b747e100a7e00027e00017e00010100027e585b7e585b0143af7e00000100000198f678000278585b78585b01ba8a78585b7e0000010000011a7080000001
=for_each#4c048532 502a22a7 4 585b801b748cfd0a8c0001801b748c1b749a00019a84d99aa1fe9a00010100019a1b74aa0004aa495b011b74aaf578aaabc3010001010001010001010001aaabc3aa0001aaabc30100010110ddaa0001aa00018010ddaa495baa000001000001bb34aa00000100019a00019a43af01000001bb348cdbd3801b74802273010001801b7480f080011b7401000401495b011b7401f57801abc301000101000101000101000101abc301000101abc30100010110dd0100010100010110dd01495b01000001000001bb3401000001bb3401000080
=for_each#61b14f72 26b2956b 4 585b801b748cfd0a8c0001801b748c1b749a00019a84d99aa1fe9a00010100019a1b74aa0004aa495baaabc3013f7e01000001bb34aa00000100019a00019a43af01000001bb348cdbd3801b74802273010001801b7480f080011b7401000401495b01abc3013f7e01000001bb3401000001bb3401000080
=get#ead62fcb c4d3c55f 8388608 e8e280585b01f70e8038878084d980000281585b0100008143af01000001000001
=get#f44abaac 89096ae9 8388608 000380585b01a28780cb1083e2f18210dd80036e0132118038878084d980000280585b0100008043af01000001000001
=insert#9f20060a d3fed9de 2097152 000180e8e280585b01f70e800c068000008043af01000001000001
=insert#cbbae96e f89bffca 2097152 000180000380585b01a28780cb1083e2f18210dd80036e013211800c068000008043af01000001000001
=move#5ff407b4 df3ceded 524288 10dd80abc35a00000100005ae8e280585b01f70e80263a80585b01f70e8038878000018084d98010dd8000017e84d97e0cf17e00007c00007c00000143af0100000100007e43af69000001000001000001
=move#a3896227 43650363 524288 000280abc35a00000100005a000380585b01a28780cb1083e2f18210dd80036e01321180f6d380585b01a28780cb1083e2f18210dd80036e0132118038878000018084d98010dd8000017e84d97e0cf17e00007c00007c00000143af0100000100007e43af69000001000001000001
=remove#63437637 f89bffca 524288 000180000380585b01a28780cb1083e2f18210dd80036e013211800c068000008043af01000001000001
=remove#c2fc8ff4 d3fed9de 524288 000180e8e280585b01f70e800c068000008043af01000001000001
=unpack#3c2841b3 59304aae 4194304 10dd80000080000001
=update#0650e64a d3fed9de 4194304 000180e8e280585b01f70e800c068000008043af01000001000001
=update#21f331e1 f89bffca 4194304 000180000380585b01a28780cb1083e2f18210dd80036e013211800c068000008043af01000001000001
