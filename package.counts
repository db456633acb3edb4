@./biaslock
=Thread_acquire#fea34f0f 37e074a6 8388608 70f6808e3f8030fd80000001000001
=Thread_attach#1841bf3c 57ab525a 1 3e80803c13801b749d1b749d585b8b28ec9d1b749d93eb9d1b749dabc39dcad901000201000101a3b80100010100010100040190410170f60138800110dd01000101000001000001abc301000101000101000001abc39d00019d00010110dd9dc6419d00010100018010dd802a32802a3201000001
=Thread_attach#80df4c55 66ac1779 512 3e8080ce38801b7487a80187585b8028ec871b748793eb861b7486abc382cad96f00026f00016fa3b80100010100010100046f90416f70f60138800110dd6f585b6f000001000001abc301000101000101000001abc38700018700010110dd87bb348700010100018010dd802a32802a3201000001
=Thread_blocking#8461211c f8ea1c00 1024 04ab80
=Thread_checkpoint#924f75f3 c064b3d0 131072 d65a801b7480000369585b69585b64bb3469000001000080
=Thread_create#2f63f3c4 a08448be 4194304 10dd80585b6cfd0980f08080000080
=Thread_depth#2d75d4a2 4f99c18e 4194304 2a3280
=Thread_detach#26269d8a cad7507a 512 a11280
=Thread_finish#a886b0cb 62aef67a 512 30fd80
=Thread_known_policy#2cf6a262 45062fcb 4096 ec0d80725d7dcad980000101585b803f5280
=Thread_make_room#4da6c142 642dd006 262144 121680585b7e000080
=Thread_number_of#a38c6fe9 44eab67e 4194304 abc38000018043af5e000080
=Thread_obtain#b85ba0b9 88761e7d 8388608 00018050c980000480000080585b6b000560585b5f585b5243af5eabc360000060000001000001000001000001
=Thread_park#d9309f8b 438fd066 1024 000180825180585b6f000080
=Thread_publish_counts#6dd4b6d5 62aef67a 512 30fd80
=Thread_remove#27321e35 e8ca6c10 4194304 abc38000000150c980000180c549801b748093eb801b7480abc38000018000010110dd8010dd80585b01a44180
=Thread_unpark#5c494a0e 62aef67a 1024 30fd80
=Thread_visit_slowly#02547db1 c23ce2d6 4194304 c549801b748093eb801b7480abc380cad90110dd01000101cb1001585b0146ba01a3b80100010100010100018000048090410170f601388001000001abc38000018000018000010110dd80c549801b748093eb801b7480abc38010dd80abc380000101c549801b748093eb801b7480abc380cb1080cb1080f08080585b01000480585b01000180000101000080000001000001000001000001000001
=Thread_visit_slowly#84ad20ef c23ce2d6 8192 c549801b748093eb7f1b747fabc37bcad90110dd01000101cb1001585b0146ba01a3b80100010100010100018000048090410170f601388001000001abc38000018000018000010110dd80c549801b748093eb801b7480abc38010dd80abc380000101c549801b748093eb801b7480abc380cb1080cb1080f08080585b01000480585b01000180000101000080000001000001000001000001000001
=Thread_visit_slowly#89fe1e7e e29b0848 16384 c549801b748093eb801b7480abc380cad90110dd01000101cb1001585b0146ba01a3b80100010100010100018000048090410170f601388001000001abc38000018000018000010110dd80c549801b748093eb801b7480abc38010dd8010dd80000101c549801b748093eb801b7480abc380cb1080cb1080f08080585b6b000480585b6b000180000101000080000001000001000001000001000001
=Thread_visit_slowly#8f576e32 e29b0848 131072 c549801b748093eb801b7480abc380cad90110dd01000101cb1001585b0146ba01a3b80100010100010100018000048090410170f601388001000001abc38000018000018000010110dd80c549801b748093eb801b7480abc38010dd8010dd80000101c549801b748093eb801b7480abc380cb1080cb1080f08070585b80000480585b80000180000101000080000001000001000001000001000001
=Thread_visit_slowly#c1605430 c23ce2d6 131072 c549801b748093eb801b7480abc380cad90110dd01000101cb1001585b0146ba01a3b80100010100010100018000048090410170f601388001000001abc38000018000018000010110dd80c549801b748093eb801b7480abc38010dd80abc380000101c549801b748093eb801b7480abc380cb1080cb1080f08068585b80000480585b80000180000101000080000001000001000001000001000001
=Thread_visit_slowly#e0054d96 c23ce2d6 1048576 c549801b748093eb801b7480abc380cad90110dd01000101cb1001585b0146ba01a3b80100010100010100018000048090410170f601388001000001abc38000018000018000010110dd80c549801b748093eb801b7480abc38010dd80abc380000101c549801b748093eb801b7480abc380cb1080cb1080f08067585b80000480585b80000180000101000080000001000001000001000001000001
=Thread_visit_slowly#fddd3a6e c23ce2d6 262144 c549801b748093eb801b7480abc380cad90110dd01000101cb1001585b0146ba01a3b80100010100010100018000048090410170f601388001000001abc38000018000018000010110dd80c549801b748093eb801b7480abc38010dd80abc380000101c549801b748093eb801b7480abc380cb1080cb1080f08080585b01000480585b01000180000101000080000001000001000001000001000001
=release#3911cb26 291b42ba 1048576 a44180
@./directory
=Directory__Directory_add_counts#9bf49a30 4f99c18e 512 2a3280
=Directory__Directory_attach#e86c3ef7 4f99c18e 512 2a3280
=Directory__Directory_detach#c478f439 4f99c18e 512 2a3280
=Directory__Directory_next_stripe#ab7b2388 4f99c18e 8192 2a3280
=Directory__Directory_numbered_policy#3ca03005 4f99c18e 4096 2a3280
=Directory__add_counts#36ad3f49 4f99c18e 512 2a3280
=Directory__add_counts#83819575 4f99c18e 512 2a3280
=Directory__attach#36ad3f49 4f99c18e 512 2a3280
=Directory__attach#5c0fa469 4f99c18e 512 2a3280
=Directory__detach#36ad3f49 4f99c18e 512 2a3280
=Directory__detach#93c134f9 4f99c18e 512 2a3280
=Directory__next_stripe#36ad3f49 4f99c18e 8192 2a3280
=Directory__next_stripe#d375d046 4f99c18e 8192 2a3280
=Directory__numbered_policy#36ad3f49 4f99c18e 4096 2a3280
=Directory__numbered_policy#e3c4fe95 4f99c18e 4096 2a3280
=Records_add_counts#5a39de2c a32ac8c0 512 0001801b748710df87b2a980
=Records_attach#4604c94f d80f22c0 512 dea480
=Records_detach#bb2ed653 4f99c18e 512 2a3280
=Records_next_stripe#216db8b4 e2d1516c 8192 098680
=Records_numbered_policy#63e7caf6 7f5dd8fb 4096 302080
=Records_policy#95ad5f66 08bacf86 4096 909d801b7480000080000001
@./headers
=Stripe_acquire#d36677a0 6422b10c 8388608 abc380000001e37080000001d273801b7480abc380585b7900017f909d801b748000018000016810dd80e37080000001d273801b7480a64a803e80802a32802a326000000100006b000001
=Stripe_add#adcd5929 188a642f 8388608 1b7480f0808000017910dd80e37080000001d273801b7480865a8010dd01909d01cb100100010100010110dd01c93b0100010110dd0100010144e7011b7401c64101988c80d15a8010dd8000018010dd01000101345001725d010001010001710000800000011b747977b47910dd79585b65505179254778000001
=Stripe_drop_from_line#3df69613 2b78c83c 128 abc3800001801b748010dd80000180bb340100010110dd800001800001010001801b7480a3b880bb340110dd80000101bb34801b74804eae7100018010dd80585b80000080000001
=Stripe_finish_waiting#3fb37322 40e78b12 128 abc380000001abc3800000013e8080e37080000001d273801b7480abc380585b7f00017ce37080000001d273801b7480d15a801b748000018010dd8000017f909d7d1b747d00017d00010100017d10dd800bdb80000001000001000001abc301585b01000001
=Stripe_grant#2fffaa9c 92002f07 8388608 a3b8803e807fe37080000001d273801b747fd15a7f1b747f0001754e747f00000100028000017f00017be37080000001d273801b7480a64a80e37080000001d273801b7480abc380585b79988c80000080000001000001000001
=Stripe_has_line#377830d2 d3df087b 16777216 10dd800000801a7065
=Stripe_is_ready#a60cadea 57852fdb 512 abc380abc38000017f00017d10dd80253e7f000180000080
=Stripe_join_line#7974a383 5c2c8917 128 82ed80000001d273801b74809e1c8000000100007ee3707e000001d2737e1b747e82ed7e000001d2737e1b747ed15a7e1b747e00017b00007e000001000001000001000071000001000001
=Stripe_next_up#0ab5e0b1 697fa103 2097152 3e8080e37069000001d273691b7469a64a69abc368000168cacd68000001000080
=Stripe_raise_count#72d0145f 0c301ec5 64 abc380e37080000001d273801b7480d15a801b748000017d1b7480e37080000001d273801b7480d15a8010dd7f00010110dd7f00017834507f725d7f00017f000180000180000001000001000080
=Stripe_refusal#5232d62c 944d6f51 8388608 e37080000001d273801b7480abc380a31179988c80cd4980000053e37080000001d273801b7480a64a80000001000080000001000001
=Stripe_release#a17ac25d 9d798b7a 2097152 e37080000001d273801b7480abc380a3117d988c7fcd4980e37080000001d273801b7480a64a80000001e37080000001d273801b7480abc38010dd80000001e37080000001d273801b74802a3280000001000001000001000001
=Stripe_remove#c6e6568d f4831c50 4194304 e37080000001d273801b7480abc380a3115e988c80cd4980e37080000001d273801b7480a64a80000001972180000001d273801b74804bf18010dd5e909d01cb100100010100010110dd01c93b0100010110dd0100010144e75e1b7469c641690001801b7480ba8a80000080000001000001000001
=Stripe_take_waiters#339638ac 2c473574 4194304 10dd80000180abc35600010100015600015630fd80
@./holdings
=Holdings_add#62515a88 5b8f1c13 8388608 c54980b99868d46d680001681eca80000101c549801b748093eb801b7480abc380a5ed80909d80cb108000018000010110dd80c93b8000010110dd80d260806d9780585b01000180585b01000080000001
=Holdings_depth#dde9d58f e86aab0f 4194304 c549801b748093eb801b7480abc38010dd80abc301000101988c0196938000010110dd80000080000001
=Holdings_drain#41410f65 1cc00c55 512 16ba801b748f22738f0001801b7491c06d91ebc587000191bb3491000080
=Holdings_leave_slowly#9a705e31 1879f4bb 1048576 c549801b748093eb801b7480abc38010dd80abc301000101988c0196938000010110dd8010dd8000000110dd8000028010dd80000101c549801b748093eb801b7480abc38000018000010110dd8010dd80585b01a44180f57801000101c549011b740193eb011b7401abc301a5ed01909d01cb100100010100010110dd01c93b0100010110dd01d260016d9701585b01000101585b01000001000001000001
=Holdings_new#4e969225 4f99c18e 2048 2a3280
=Holdings_revoke#8caf9565 d0b08dd2 512 c549801b748093eb801b7480abc38010dd80abc301000101988c0196938000010110dd8010dd8010dd80000101c549801b748093eb801b7480abc38000018000010110dd8010dd80585b01a4418010dd01000101c549011b740193eb011b7401abc301a5ed01909d01cb100100010100010110dd01c93b0100010110dd01d260016d9701585b01000101585b01000001000001000001
=Holdings_revoke_class#98c51191 095e37b8 8 0001801b7493ebc5931b7493c5498b1b748b93eb8b1b748babc38b10dd8babc301000101988c0196938b00010110dd8b00018b00010110dd8b585b8b00028babc38b585b8bbb348bbb3493000080
=hand_over_shelf#482f24ce 5d07e427 8192 baeb80
@./ids
=Object_at#fe3dd0e2 9ede1cf3 4194304 1be480
=Object_generation#8e0be14d 9e90058c 16777216 992f80
=Object_offset#1b891704 9c67cc51 67108864 ebd080
=Object_page#9706f63c d980ebea 134217728 8b5980
=Object_stamp#cb88f987 aa687522 134217728 3f5280
=Object_with_stamp#48618c60 699194f9 4194304 be0980
@./mailbox
=Mailbox_new#4d221cd7 00000000 512 000080
=Mailbox_park#e3dc8627 59304aae 1024 10dd8000008000006f
=Mailbox_take_mail#7e6d3b30 00000000 131072 000080
=Mailbox_unpark#2784228b 59304aae 1024 10dd80000080000001
@./pages
=Page_push#9e792954 0892036e 524288 10dd8000017370f68004768010dd80909d80cb108000018000010110dd80c93b8000010110dd8000018044e7011b7401c64101988c73000080000001
=Page_size#de5bff12 00000000 1048576 000080
=whole_label#3bd36551 aa687522 2097152 3f5280
@./reports
=Entries_add#21878d85 4aa9e13f 8192 5ee080
@./shelves
=Layout_separates#8eaa6566 7cd27034 16384 0001801b7484d5c58400007bbb348400007f
=Layout_size#620748c3 771a5515 32768 f29180
=Shelf_add#49a668e4 280e6abe 8388608 93eb801b748000018000016c10dd8010dd80585b6e72bd80
=Shelf_drain#c31f0168 327b41b6 8192 dbd3801b748b22738b0001801b748bf5788b43af8bbb348b000080
=Shelf_grow#37d086d3 2645f0f9 16384 0001801b748510dd85000183bb348543af801b748bbb348bdbd3801b74842273830001801b7485f5788524a983bb3485000080
=Shelf_has_slots#fbc0c6f0 f0e05795 262144 22f780
=Shelf_new#17c5fe3b 00000000 2048 000080
=Shelf_objects#5413a5fc 6a5b7cc5 8192 0001801b748c10dd8ccad987253e87000287585b78bb348c000080
=Shelf_remove#fd22dd89 732762e9 8388608 93eb801b7480abc38010dd80000080000001000001
=larger_layout#56fc22f1 2dd7e8f6 16384 0001801b7484a30584442b80cb1081e00a8199447d0002813e80810000801b747dbb347d000001
@./sleepers
=Sleepers_take_all#32bf4490 b1f3aeea 4194304 10dd80000080abc301000101000101000001
@./stops
=Attachment_finish#8c51a7dd 62aef67a 512 30fd80
=Attachment_new#d982ec92 7d0c2151 512 121680909d01bb340110dd01000101000101585b0110dd01000101000101585b01121680909d01bb340110dd01000101000101585b0110dd01000101000101585b01000080
=Notice_cancel_cleanup#6778e16d 4f99c18e 512 2a3280
=Remains_cancel_cleanup#10d84900 4f99c18e 512 2a3280
@./stripes
=LockedMailboxes_MailboxCleanup_close#d2c9d20b 4f99c18e 512 2a3280
=LockedMailboxes_MailboxCleanup_has_key#6d1fb088 4f99c18e 512 2a3280
=LockedMailboxes_Mailboxes_key#ef224b0b 4f99c18e 512 2a3280
=LockedMailboxes_Mailboxes_open#0ea8950b 4f99c18e 512 2a3280
=LockedMailboxes_Mailboxes_park#10e5becc 4f99c18e 1024 2a3280
=LockedMailboxes_Mailboxes_take_mail#1e2a21e0 4f99c18e 131072 2a3280
=LockedMailboxes_Mailboxes_unpark#b20b4a39 4f99c18e 1024 2a3280
=LockedMailboxes_close#65cf11bc 4f99c18e 512 2a3280
=LockedMailboxes_close#b1ca239c 2cf0ee33 512 a70480
=LockedMailboxes_has_key#85ad56f5 458acb7c 512 10dd80585b80000080
=LockedMailboxes_has_key#b1ca239c 2cf0ee33 512 a70480
=LockedMailboxes_key#97467b47 2cf0ee33 512 a70480
=LockedMailboxes_key#b0ceefa1 da6a0d69 512 10dd8000018000016c000080
=LockedMailboxes_open#97467b47 2cf0ee33 512 a70480
=LockedMailboxes_open#be24cb22 f8ea1c00 512 04ab80
=LockedMailboxes_park#97467b47 2cf0ee33 1024 a70480
=LockedMailboxes_park#b2699123 fd165478 1024 abc380000180ce7f80
=LockedMailboxes_take_mail#8020a696 fd165478 131072 abc380000180ce7f80
=LockedMailboxes_take_mail#97467b47 2cf0ee33 131072 a70480
=LockedMailboxes_unpark#01ce07b7 fd165478 1024 abc380000180ce7f80
=LockedMailboxes_unpark#97467b47 2cf0ee33 1024 a70480
=LockedStripe_Headers_acquire#578f08d9 226fa55c 8388608 abc380000080000001
=LockedStripe_Headers_add#2f489f2b 4f99c18e 8388608 2a3280
=LockedStripe_Headers_release#fc2b52f0 4f99c18e 1048576 2a3280
=LockedStripe_Headers_release_all#692012f5 4f99c18e 8192 2a3280
=LockedStripe_Headers_remove#f3c804a1 4f99c18e 4194304 2a3280
=LockedStripe_acquire#87cb9eb4 2cf0ee33 8388608 a70480
=LockedStripe_acquire#a4e52b20 226fa55c 8388608 abc380000080000001
=LockedStripe_add#29f3fd91 4f99c18e 8388608 2a3280
=LockedStripe_add#87cb9eb4 2cf0ee33 4194304 a70480
=LockedStripe_release#2935e3d6 62aef67a 2097152 30fd80
=LockedStripe_release#87cb9eb4 2cf0ee33 1048576 a70480
=LockedStripe_release_all#87cb9eb4 2cf0ee33 8192 a70480
=LockedStripe_release_all#b846c8f5 1b2db70f 8192 e81c80
=LockedStripe_remove#87cb9eb4 2cf0ee33 4194304 a70480
=LockedStripe_remove#fd063a6b 62aef67a 4194304 30fd80
=is_latest_heap#64ef1a0b f8ea1c00 512 04ab80
=wake#16650040 b4a98213 4194304 0001801b7480c64101000080
=wake_next#dc7c27bf 22515b8b 2097152 abc380585b65000080
@./tallies
=Tally_add_class#77597561 2eae751b 8388608 ec0d80725d68000080
=Tally_allow#54956352 452f55a4 524288 9a5580102580000001
=Tally_count_locked#d2f77af3 91fb8980 8388608 51fa80
=Tally_make_room#004f7f1b 55e8ece7 262144 f6d380
=Tally_new#590b0d2b afdcce09 512 b78280
=Tally_restart#847ea083 62aef67a 131072 30fd80
=Tally_take_counts#d8797ed0 4f99c18e 512 2a3280
=add_up#07846a19 77b0f06c 524288 1b74803e807f5c89650001801b7490c4a690000080
