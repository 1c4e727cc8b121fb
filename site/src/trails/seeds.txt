17:1 15:1 16:2 2:1 8:2 4:2 33:1 11:1 4:1 20:1 17:2 3:1 6:1 25:2 4:1 15:1 0:1 19:1 45:1 7:1
31:1 20:1 10:1 4:1 0:1 30:1 1:1 8:1 15:1 10:1 7:3 1:1 13:1 24:1 1:1 12:1 3:1 7:1 4:1 19:1
4:1 6:1 17:1 15:1 2:1 3:2 11:1 5:1 86:1 16:1 2:1 69:1 5:1 0:1 10:1 49:1 2:1 0:1 3:1 56:1
0:1 14:1 7:1 11:1 11:1 0:1 1:1 4:1 5:1 0:1 15:1 41:1 8:1 5:1 24:2 2:1 38:1 3:1 2:3 14:1
6:1 36:2 23:1 10:1 2:1 1:1 20:1 67:1 42:1 14:2 6:1 19:2 2:1 2:1 9:1 7:1 39:1 51:1 20:1 6:1
14:1 13:1 9:1 2:1 6:1 0:1 0:1 10:1 14:2 0:1 36:1 1:1 15:1 1:1 3:1 4:1 10:1 1:3 3:1 1:1
6:1 0:1 33:1 1:1 44:1 15:1 12:1 9:1 5:1 17:1 0:1 28:1 2:1 2:1 4:1 0:1 8:1 7:2 6:1 16:1
9:1 36:1 7:1 12:1 1:1 9:1 16:1 37:1 16:1 16:1 66:1 10:1 9:1 0:2 7:1 4:1 3:1 24:1 7:1 0:1
4:1 1:1 11:1 6:1 17:1 4:2 3:1 10:1 2:1 0:1 7:1 58:2 3:1 1:1 17:1 3:1 2:1 8:1 2:1 21:1
10:1 13:1 10:1 3:1 19:1 13:1 8:1 0:1 2:1 38:1 28:1 20:1 0:1 5:1 4:1 26:1 2:1 5:1 17:2 5:1
3:1 5:1 9:1 1:1 16:1 8:1 40:2 0:1 35:1 6:1 6:1 12:1 35:2 6:1 9:1 4:1 8:1 7:1 22:1 2:1
18:1 0:1 15:2 1:1 2:1 3:2 9:1 2:1 2:1 34:1 2:1 12:1 3:1 10:2 1:2 25:1 0:1 3:1 9:1 7:1
11:1 40:1 16:1 10:1 6:1 4:2 45:2 22:1 1:1 35:1 6:1 9:1 19:1 8:1 10:1 18:1 23:3 6:1 3:1 7:1
0:1 6:1 7:1 11:1 18:1 9:1 6:1 0:1 25:1 28:1 1:1 13:1 2:2 5:1 14:1 5:1 1:1 3:1 5:1 9:1
42:1 11:2 15:1 11:1 4:1 5:2 10:1 19:1 27:1 7:1 13:1 6:1 0:1 14:1 14:1 29:2 28:1 11:1 4:1 19:1
6:1 0:1 13:1 0:1 1:1 8:1 17:1 6:1 32:1 41:1 8:1 33:1 1:1 0:1 1:1 9:2 5:1 7:1 28:1 22:1
4:1 5:3 21:1 18:2 8:1 0:1 31:1 4:1 0:1 0:1 26:1 13:1 19:1 5:1 4:1 0:1 4:1 0:1 6:1 9:1
7:1 4:1 61:1 2:1 12:2 3:1 25:1 21:1 11:1 28:1 13:1 5:1 3:1 24:1 1:1 29:1 17:1 20:1 8:1 11:1
0:1 0:1 4:1 5:1 9:1 4:1 5:1 6:1 2:1 2:1 1:1 21:1 3:1 7:1 31:1 21:1 3:1 3:2 23:1 14:2
14:1 64:1 15:1 17:1 20:1 8:1 28:1 22:1 10:1 9:1 6:1 21:1 14:1 1:1 5:1 23:1 17:1 3:1 6:1 11:2
3:1 10:2 4:1 4:1 5:1 5:1 4:1 21:1 7:1 5:1 46:1 12:1 2:1 36:1 29:1 23:2 0:1 26:1 49:1 11:1
18:1 6:1 10:2 15:2 11:2 27:1 19:1 4:1 16:1 2:1 0:1 18:2 14:1 1:1 14:2 1:1 10:1 5:1 4:1 6:1
6:1 36:2 23:1 3:1 1:1 0:1 3:1 13:1 10:1 21:1 12:1 9:1 0:1 22:1 17:1 2:1 15:2 0:1 1:1 0:1
41:1 10:2 6:1 0:1 2:1 5:1 2:1 20:1 7:1 0:1 1:1 3:1 11:2 28:1 13:1 1:1 1:1 8:1 13:2 24:1
1:1 20:1 20:1 0:1 71:2 9:1 9:1 77:1 12:1 43:1 8:1 60:1 24:1 23:1 28:1 9:1 0:1 16:2 9:1 28:1
14:1 40:1 3:1 0:1 6:1 3:1 12:1 18:1 43:1 32:1 21:1 6:1 10:2 16:1 1:2 3:2 8:1 9:1 6:1 0:1
30:1 8:1 2:1 5:1 2:1 0:3 35:2 37:1 9:1 7:1 5:1 10:2 6:1 2:1 0:2 2:1 4:1 9:1 3:1 21:1
14:1 16:1 11:1 22:1 33:1 12:2 2:1 1:1 3:1 16:1 19:1 20:1 0:1 3:1 2:1 5:1 39:1 9:1 14:1 7:1
8:1 5:1 37:1 10:1 30:1 0:1 1:1 14:1 2:1 11:1 0:1 0:1 14:1 2:1 14:1 1:1 6:1 6:1 0:1 7:2
9:2 4:1 0:1 7:1 7:1 3:1 14:1 13:1 0:1 16:1 2:1 6:1 74:1 2:1 5:1 2:1 2:1 1:1 0:1 12:1
0:1 0:1 1:1 9:1 5:1 2:1 12:1 4:1 2:1 25:1 1:1 22:1 4:1 27:1 42:1 14:1 14:1 23:1 0:1 5:1
19:1 12:1 1:1 0:1 8:1 2:1 6:1 7:1 0:1 9:1 6:1 9:1 12:2 0:1 30:1 7:1 0:1 5:1 47:1 5:1
9:1 0:1 25:1 21:1 1:1 2:1 1:1 2:1 9:1 6:1 7:1 59:1 20:1 13:1 1:1 3:1 9:1 11:1 0:1 20:1
0:1 1:1 1:2 4:1 0:1 4:1 18:1 0:1 8:1 4:1 12:1 4:1 66:1 22:1 21:1 57:1 2:1 13:1 8:3 4:1
39:1 9:2 2:1 41:1 3:1 11:1 3:1 3:1 38:1 15:1 0:1 18:2 7:1 35:1 49:1 3:1 8:2 9:1 2:1 12:1
15:1 13:1 46:1 3:1 16:1 30:1 10:1 3:1 7:1 1:1 6:1 12:1 5:1 18:1 15:1 11:2 2:1 4:1 3:1 4:1
13:1 39:1 3:1 3:1 1:3 15:1 20:1 6:1 0:1 3:1 1:1 4:1 0:1 3:1 9:1 10:1 6:1 3:2 12:1 6:1
8:1 1:1 2:1 7:1 7:1 0:1 21:1 21:1 5:1 1:1 11:1 1:1 0:1 4:1 0:1 17:2 21:2 9:1 18:1 13:1
16:1 3:1 38:1 42:1 0:1 3:1 5:1 49:1 1:1 24:1 2:1 40:1 12:1 3:1 11:1 21:1 31:1 8:1 0:1 23:1
1:1 10:2 18:1 5:2 14:1 2:1 2:1 25:1 12:1 9:1 7:1 2:1 14:1 6:2 1:1 25:1 10:1 3:1 6:1 20:1
8:1 2:1 2:1 2:1 3:2 19:1 14:1 1:1 1:1 15:1 11:1 8:1 12:2 10:1 5:1 15:1 0:1 80:1 1:1 2:1
6:1 45:2 13:1 15:1 9:1 20:1 8:1 9:2 0:1 0:1 0:2 4:1 2:1 6:1 51:1 14:2 12:1 11:2 3:1 4:1
16:1 15:1 1:1 0:1 20:1 7:2 4:2 4:1 26:1 46:1 9:1 26:1 0:1 7:1 0:1 1:1 22:1 27:3 2:1 2:1
19:1 3:1 0:1 4:1 2:1 2:2 1:1 9:1 0:1 21:1 28:1 2:1 94:1 5:1 1:1 4:1 11:1 13:1 3:1 9:1
6:1 5:1 0:1 15:1 7:1 1:1 20:1 8:1 2:1 37:1 2:2 17:1 0:1 3:1 10:1 46:1 1:1 0:1 4:1 3:1
10:2 11:1 6:2 1:1 13:1 2:1 0:1 15:1 12:1 3:1 30:1 4:2 7:1 10:1 11:3 33:1 6:1 7:1 8:1 21:1
0:1 1:1 0:1 5:1 5:1 17:1 3:1 8:1 5:1 9:1 0:1 7:1 17:2 7:1 10:1 9:1 6:1 48:1 3:1 6:1
8:1 34:1 40:1 3:1 36:1 13:1 9:1 4:1 8:1 3:1 30:1 21:1 10:1 6:1 11:1 0:1 0:1 0:1 3:1 27:1
5:1 23:1 1:1 11:1 1:1 17:2 12:1 6:1 13:2 5:1 9:2 11:1 0:1 21:1 27:2 15:1 17:1 20:1 0:1 3:1
15:1 11:1 29:1 2:1 0:1 1:1 21:1 18:1 6:1 6:1 10:1 11:1 3:1 17:1 3:1 10:1 0:1 0:1 19:1

285:2 34:2 4:2 3:2 22:3 99:2 374:2 35:2 18:2 19:2 6:3 5:2 39:2 8:2 52:2 5:2 12:2 19:2 37:2 4:2
92:2 0:2 2:2 3:3 38:2 11:3 12:2 631:2 3:2 10:2 9:2 3:2 1:2 682:2 8:3 367:2 8:2 5:2 3:2 0:2
1:3 1:2 6:2 6:2 5:2 10:2 30:2 16:3 179:2 243:2 2:2 246:3 4:2 224:4 4:2 22:2 3:2 9:2 22:2 0:2
51:3 10:2 388:2 13:2 30:2 34:2 12:2 35:2 24:2 39:2 428:2 8:3 8:3 40:2 29:2 12:2 1:3 64:2 55:3 7:2
1:2 68:3 50:2 1:2 45:2 8:2 2:3 29:2 134:2 46:2 4:2 62:4 8:3 186:2 56:2 7:2 36:2 27:2 11:3 0:2
22:2 16:2 20:2 2:3 7:3 31:3 22:2 128:2 75:2 2:2 61:2 19:2 1:2 14:2 14:3 26:2 11:2 3:2 5:2 7:2
429:2 0:2 4:3 23:2 19:3 15:2 4:2 46:2 4:2 17:2 25:2 6:2 3:2 4:2 39:3 2:2 212:2 30:2 102:2 0:2
2:2 4:2 17:2 5:2 22:3 8:3 2:2 0:2 2:2 197:2 208:2 40:2 4:2 34:2 9:2 11:2 12:2 2:2 0:2 3:2
5:4 20:2 1:3 0:2 19:2 23:2 4:2 0:2 446:2 168:2 46:2 12:2 43:2 2:2 10:2 37:3 65:2 0:2 4:2 4:2
5:2 27:2 10:2 3:2 7:2 101:2 26:2 10:2 40:2 9:2 15:2 10:2 0:2 99:2 18:3 3:2 9:2 127:2 11:2 21:2
48:2 0:2 1:2 0:2 10:2 47:2 286:2 0:3 103:2 8:2 101:2 9:2 7:2 1:2 0:2 66:2 178:2 18:2 6:2 113:2
15:2 21:2 101:3 40:2 58:2 73:2 9:2 50:2 11:2 320:2 5:2 6:2 29:3 14:2 10:2 2:2 4:2 0:2 18:2 27:2
15:2 2:2 72:2 7:3 116:2 485:2 17:2 32:3 1:2 26:3 16:2 10:2 100:2 16:2 2:2 231:2 0:2 1:2 4:2 37:3
7:3 24:2 3:2 40:2 60:2 2:3 5:2 4:2 101:2 15:2 8:2 3:2 433:2 3:2 73:2 18:2 6:2 7:2 7:2 1460:2
22:2 1:2 7:2 0:2 0:2 0:2 3:3 3:4 7:2 3:2 279:2 1:2 6:2 38:2 75:2 0:2 7:2 171:2 438:2 236:2
9:2 7:2 15:2 20:2 40:2 12:2 303:2 1:2 260:2 4:3 22:2 66:2 86:2 6:2 3:3 6:2 71:2 8:2 9:2 64:2
52:2 33:2 5:2 5:3 326:2 9:2 6:2 40:2 188:3 0:2 10:2 5:2 66:2 2:2 43:2 17:2 13:2 3:2 18:2 84:2
14:2 9:2 1:2 6:3 49:2 4:2 50:2 22:2 21:2 12:2 3:2 68:2 9:2 0:2 5:2 72:2 248:2 20:2 24:2 2:2
38:2 39:2 2:2 12:2 84:2 21:3 27:2 726:2 0:3 5:3 1:2 16:2 14:3 12:2 199:2 0:2 2:2 141:2 5:2 35:2
4:2 35:2 0:2 3:2 21:2 6:3 11:2 42:2 8:2 11:2 1:2 223:2 24:2 2:3 4:3 171:2 68:3 57:2 26:2 5:2
86:2 10:3 2:3 5:2 2:3 43:2 16:2 13:2 1:2 19:2 5:2 116:2 8:2 14:2 63:2 30:2 4:2 24:2 11:2 13:2
6:2 64:2 8:2 2:2 2:2 49:2 3:2 6:2 178:3 0:2 6:2 679:3 0:2 40:2 12:2 16:2 81:2 2:2 6:2 32:2
87:2 8:2 175:3 1:2 153:2 204:2 33:2 3:2 1:2 2:2 22:2 80:3 3:2 7:2 8:2 218:2 8:2 1:3 2:3 579:2
6:2 1:2 38:2 25:2 1:2 2:2 8:3 23:2 5:2 13:2 0:2 120:2 0:2 36:2 0:2 18:2 15:2 24:2 11:2 2:2
3:2 393:2 11:2 1:3 1:2 22:2 25:2 5:2 19:2 12:3 99:3 2:2 22:2 2:4 15:2 36:2 0:2 7:2 4:2 12:2
30:2 75:2 1:2 29:2 12:2 5:2 50:2 366:2 7:2 2:2 3:2 0:2 52:3 147:2 24:2 62:2 13:2 9:2 6:2 36:2
16:2 65:2 43:2 6:2 12:2 48:2 20:3 24:2 422:2 4:3 6:2 6:2 69:2 25:2 1:2 10:2 23:2 3:2 4:3 15:2
3:2 0:3 2:2 1:2 139:2 1:2 4:2 5:2 0:2 4:2 2:2 24:2 88:4 0:2 120:2 2:2 17:2 19:2 0:2 1:2
25:2 29:2 149:2 60:2 4:2 524:2 15:2 8:2 5:2 30:2 17:2 27:2 24:2 90:2 344:2 2:2 16:2 2:2 6:2 103:2
7:2 8:2 22:2 454:2 190:3 24:2 38:2 5:2 17:2 42:3 17:3 3:3 31:2 1:2 64:4 27:2 23:2 30:2 333:2 1:2
480:2 12:2 35:2 0:2 5:2 16:3 14:2 18:2 0:2 3:2 2:2 32:2 9:2 20:2 0:2 67:2 77:2 9:2 70:2 181:2
7:2 19:2 169:2 0:2 14:2 21:2 1:2 6:2 20:2 0:2 2:2 16:2 11:2 62:2 17:2 46:2 57:2 1:2 4:2 0:2
21:2 2:2 5:2 10:2 139:2 238:2 0:2 16:2 17:2 13:2 56:2 38:2 86:2 13:2 25:2 19:2 50:2 30:2 1:2 8:2
54:3 4:2 7:2 2:2 6:2 35:2 53:2 9:2 8:2 86:2 24:2 17:2 34:3 8:2 57:2 13:2 12:2 12:2 2:3 0:2
6:3 1:2 0:3 26:2 4:2 0:2 32:2 77:2 403:2 42:2 380:3 118:2 14:2 5:2 7:2 21:2 11:2 17:2 79:2 4:2
8:3 4:2 0:2 494:2 2:2 9:2 222:2 17:2 14:2 6:2 48:2 12:2 3:2 15:2 15:2 2:2 20:2 14:2 255:2 16:2
3:2 19:2 18:2 17:2 162:2 18:2 5:2 28:2 15:2 7:2 49:2 1:2 7:2 10:3 34:2 5:2 5:2 10:2 0:2 2:2
12:3 1:2 15:2 1:2 72:2 13:3 6:3 6:2 48:2 11:2 287:2 16:2 230:2 35:2 20:2 0:2 18:3 5:2 7:2 14:2
21:2 6:2 0:2 180:2 17:2 2:2 16:2 44:2 87:2 18:3 2:3 1:2 31:2 3:2 11:2 18:2 384:2 5:2 49:2 73:2
32:2 3:2 12:2 10:2 1:2 18:2 5:2 1:3 13:2 35:2 9:2 2:2 26:2 0:2 13:2 9:2 4:3 18:2 3:2 11:2
2:2 2:2 27:2 3:3 19:2 0:2 32:2 12:3 0:2 22:2 27:2 18:2 2:2 17:2 195:2 18:2 11:3 3:3 3:2 7:2
5:3 5:3 22:3 162:2 6:2 205:2 9:2 5:2 9:2 33:2 88:2 7:2 11:2 19:2 117:2 1:2 8:2 163:2 12:2 15:2
79:3 18:2 25:2 265:2 4:2 97:2 67:2 5:2 7:2 1:2 25:2 5:2 19:2 16:2 136:2 20:3 118:2 421:2 2:2 11:2
11:2 40:2 4:3 26:2 3:2 21:2 1:2 7:2 32:2 16:2 8:3 199:2 14:2 12:3 27:2 3:3 0:2 3:2 155:2 45:2
32:2 15:3 15:2 22:2 91:2 22:2 13:2 7:2 10:2 2:3 218:2 14:2 5:2 144:2 6:2 10:2 0:3 70:2 1:2 0:2
73:2 99:2 5:2 1:2 0:2 126:2 0:2 14:2 16:2 63:3 21:2 14:2 19:3 33:2 1:2 36:2 52:2 2:4 15:2 53:2
21:2 9:2 1:3 60:2 23:2 21:2 111:2 3:3 6:2 70:2 4:3 1:2 10:2 7:2 238:2 0:2 5:2 30:2 20:2 1:2
2:3 138:2 13:3 5:2 184:2 31:2 37:2 18:2 5:2 2:2 11:2 14:2 0:2 0:2 0:2 2:2 0:2 15:2 3:2 12:2
1:2 7:2 50:2 216:2 6:2 2:2 14:3 0:2 9:2 15:2 27:2 225:2 25:2 1:2 9:2 456:3 4:2 1:2 67:2 5:2
0:2 7:2 124:2 20:2 145:2 8:2 5:2 34:3 178:3 2:2 261:2 18:2 12:2 232:2 48:2 62:2 102:2 0:2 1:2

1950:3 61423:3 33:3 11:4 1:3 10:3 282:3 1107:3 369:3 653:4 247:3 394:3 20:3 9:3 503:3 11:3 396:3 0:3 13:3 1153:3
14:3 3:3 805:3 5:3 1172:3 10:3 3712:3 399:3 25:3 1:3 696:3 1344:3 14:3 9:3 150:3 12:3 1:3 5:3 13:4 3:3
23:3 27:3 880:3 8:3 454:4 21:5 16:3 9:3 10:3 16169:3 63:3 17:3 1646:3 271:3 23:3 917:3 17:3 2096:3 0:3 538:3
15533:3 427:3 508:3 6:3 113:3 5756:3 1384:3 944:4 1265:3 144:3 17:3 2152:3 2620:3 194:3 1233:3 13:3 5:3 8:3 11:3 26:3
20:3 5:3 21:3 3:3 24830:3 11133:4 2324:3 4:3 37:3 18:4 299:3 2:3 43:3 5:3 63:4 5:3 5:3 9145:3 187:4 29:3
10:3 3701:3 3:3 4085:3 88:3 3:3 269:4 53:3 30581:3 577:3 31:3 7829:3 10:3 18:3 18:3 49:3 0:3 749:3 5:3 33:5
25:3 21:3 63:3 11:3 313:3 1343:3 1:3 17:3 8:3 13:4 7292:3 8:3 530:3 35:3 3:3 29:3 13:3 16:4 13289:3 32:3
0:3 4:3 39776:3 20:3 1:3 122:3 27606:3 358:3 564:4 15:3 8:3 0:3 2452:3 4542:3 22:3 1:3 5:3 18:3 20:3 12:3
9:3 86:3 0:3 75:3 302:3 1478:4 157:3 4219:3 1077:3 10:3 946:3 116:4 4:4 0:3 108:3 602:4 6744:3 49:3 2:3 4079:3
5:3 39:3 257:3 1202:3 6:4 1008:3 5:3 19091:3 10:3 7:3 46:3 0:3 7:3 0:3 558:3 43:3 17631:3 20:3 24:3 2397:3
668:3 240:4 629:3 2053:3 5376:3 0:3 43745:3 1624:3 11:3 27:3 8:3 37:3 98:4 504:4 1:3 2:3 6:3 1309:3 42:4 0:3
485:3 7:3 3840:3 15:3 34:3 2828:3 191:4 124:3 39:3 667:4 3:3 133:3 18:3 513:3 142:3 91:3 633:3 4:3 16003:3 2:3
94:3 17:3 5:3 9:3 4:3 9:3 1664:4 21:4 1495:3 22:3 6450:3 10:3 8:3 14:3 10:3 14306:3 28:3 567:3 1890:3 1:3
22:3 5468:3 254:3 19:3 170:4 7:3 10:3 1228:4 42:3 7359:3 2403:4 11:3 13:3 343:3 29:3 4888:5 35308:3 0:4 336:3 1589:3
13:3 4:3 165:3 7645:3 16:3 55:4 44:4 11:5 18:3 0:4 1083:4 94:3 8:3 197:4 4:3 35:3 10:3 37468:3 1:3 13:3
19:3 470:3 10:3 16516:3 3986:3 13040:3 358:3 1:3 6:3 9:3 1664:4 3:3 1:4 38:3 1729:3 476:3 3710:3 0:3 4:3 198:3
1:4 1:3 2947:3 185:4 8:3 23:3 11:3 221:3 17:4 0:3 27:3 3:3 11513:3 273:3 310:3 33564:3 467:3 242:3 13:3 3419:3
16:3 367:3 22:3 444:3 190:3 227:3 8:3 289:4 431:3 15:4 1:4 21:3 29:3 2664:3 473:3 63:3 12:3 114:3 257:3 727:3
317:3 317:4 555:3 13640:3 328:3 13:4 490:4 520:4 3:3 25142:3 336:3 45:3 1320:3 35:3 213:3 121:3 1:3 410:3 125:4 78:4
14:4 184:3 2:3 433:3 16:3 2:3 96:3 12:4 117:3 1:3 9:3 14:3 8251:3 80:3 4:3 300:4 202:3 138:3 23:3 0:4
0:3 0:3 1939:4 302:3 8:3 1025:3 21157:3 17036:3 789:3 1280:3 657:3 324:3 270:3 3:3 14:3 1912:3 937:3 1293:4 17:3 40:3
3:3 141:3 3103:3 19854:3 16267:4 13:3 545:3 9772:3 6:3 0:4 132:4 17:3 7:3 589:3 1200:4 5:3 354:5 44:3 5:4 704:3
2:3 7:3 16:3 4:3 8:4 20:3 10:3 800:4 345:3 43:4 0:3 316:3 3479:3 23:3 12:3 34:3 6:3 10684:3 54:3 1086:3
41:3 449:4 1:3 1420:4 1:3 421:3 34:3 19:3 676:3 818:4 2:4 1143:3 14062:3 762:3 74:4 0:3 62:3 282:4 199:3 79:3
4:3 288:3 4:3 6:3 415:3 4:3 188:3 85:3 2:3 6:3 284:3 191:3 291:4 1:3 62:3 6:3 28895:4 17:3 16:3 8:3
10:3 162:3 13:3 63:3 614:3 41669:3 112:3 3:4 4:3 52:3 5:3 289:3 23:3 64:3 1084:3 28:3 13:3 232:4 47:3 21:3
14:3 3:3 640:4 2:3 84:3 32:3 2:3 12:3 13454:3 59:3 285:3 234:3 5372:3 6:4 7:3 4:3 17607:3 0:3 5:3 11:3
246:3 7:3 33:3 35:3 25:3 40:3 6:3 746:3 19:3 2110:3 5864:3 10579:3 11:4 27:4 12:3 57:3 344:3 163:3 960:3 7:3
670:3 15:3 1:3 450:3 32:3 9:3 16:3 64:3 0:3 4976:3 9729:3 573:3 26293:3 696:3 14:3 456:3 3446:3 452:3 11:3 2:3
5424:3 23406:3 7:3 364:3 16:3 2236:3 49:3 5:4 30:3 20879:3 25384:3 5:3 70:3 6557:4 3:3 5:3 1451:3 61977:4 4:3 544:3
90:3 2:3 13032:4 14:3 2573:4 4386:3 329:3 1:4 903:3 1048:4 4:3 667:4 13:3 1:3 24:3 1:3 35:3 2772:3 8:3 12:3
26:4 421:5 3:3 13640:3 11:4 36:3 24:3 36:3 8:3 1113:3 16:3 49:3 23:3 608:3 2190:3 10:3 3897:3 175:4 4:3 103:4
1:3 167:3 3:3 513:3 6:3 1619:3 7:3 20:3 17:3 2:3 5:3 0:3 0:3 18:3 21:3 11:3 28:3 173:4 2:3 941:3
68:3 425:3 3:3 641:3 52:3 28:3 28:3 306:3 1808:3 30:3 26:3 1341:3 24:3 18:3 27:3 25:3 1:4 12173:3 23:3 29:3
526:3 210:3 18:3 2795:3 0:3 222:3 3:3 888:4 31:4 6:3 9998:3 269:3 26633:3 61:4 0:3 1493:3 8:3 43:3 476:3 336:3
1130:3 544:4 5:3 40:4 46:4 996:3 581:3 343:3 30:3 17:3 1:4 60:3 224:3 317:3 186:3 12:4 256:3 1:3 160:3 69220:3
27:3 625:3 3077:3 7:3 328:3 27:3 1:3 16:3 13041:3 456:3 87:3 1:3 237:4 10259:3 1043:3 126:3 285:3 3:3 1152:3 2817:3
248:3 331:3 984:3 20544:3 895:3 6607:3 911:3 11:3 4:4 1:3 5:3 39:4 15024:3 866:3 31644:3 4643:3 110:4 0:3 224:3 15:3
126:4 10:3 19519:3 11240:3 3080:3 37:3 667:3 11985:3 15252:3 819:3 64:3 24:4 4:3 12:3 4713:3 37290:3 911:3 455:4 341:3 9:3
60:3 6:3 515:3 3:4 15126:3 448:3 14:4 7998:3 8:3 6:3 2:3 6808:3 0:3 7169:3 0:3 28:3 24:3 1:3 7:3 3077:3
36:3 491:3 61:3 3:3 2:3 87533:3 48:3 1:3 539:3 504:3 1:3 2509:3 6:3 1674:3 57:4 652:3 12:3 4:3 2155:3 955:4
118:5 18:3 3317:3 273:4 16522:4 698:3 337:3 4875:3 664:3 30:3 1740:3 5:4 3:3 50:3 24:4 29858:3 1:3 6461:3 0:3 15323:3
840:3 4284:3 10:3 23:4 29:3 285:3 12:3 11:3 3512:3 6:3 150:4 968:3 6:4 18:3 27:3 283:4 369:4 321:4 57:4 1174:3
8:3 258:3 38:3 16240:3 2:3 282:3 3:3 31:3 937:3 2507:3 24:3 15959:3 187:3 0:3 39:3 666:3 545:3 562:3 32:3 211:3
6:3 1:3 225:3 10:3 160:3 45:3 1:3 20:3 1713:3 7:3 369:3 4:3 815:3 4384:3 3426:3 12:3 8016:3 2253:3 34:3 8:3
18:3 33:3 625:3 34:3 5967:3 3:3 2051:3 55:3 3032:3 47:3 194:3 10:3 33:3 328:3 15:3 1105:3 1307:4 222:4 9:3 2:3
8:3 1170:3 16:3 2217:3 721:3 60:3 2090:3 7:3 5:3 1:3 14:3 33544:3 18:3 781:3 1539:3 8:3 7:3 39:4 3:3 1114:3
3:3 90:4 38861:3 90:4 35:3 358:3 22:4 863:3 2:3 10938:3 37:3 52:3 1907:3 1141:3 32383:3 2407:3 368:3 1380:3 1:3 28240:3
10704:3 11:3 11:3 1753:3 35:3 9538:3 81:4 1725:3 894:3 4460:3 5154:3 54466:4 1870:3 73:3 747:3 999:3 759:3 554:3 85:3 4:3
1422:3 1315:3 364:3 163:3 57:3 239:3 1278:3 38:3 2:3 280:3 921:4 53:3 0:3 27756:3 42:3 0:3 4882:3 5:4 4:3

