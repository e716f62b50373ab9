66:8 8:7 233:10 86:7 195:6 7:9 73:9 63:8 105:7 116:9
15:6 111:7 323:7 240:9 27:9 133:8 52:8 10:9 1:8 27:10
6:7 42:9 16:7 39:9 13:8 7:6 38:7 31:6 185:9 236:6
151:8 37:7 74:7 34:9 17:6 62:9 262:6 20:6 15:7 39:6
163:8 21:7 82:8 51:9 8:8 14:9 34:8 136:8 124:9 2:6
285:7 147:8 145:8 30:7 153:8 30:7 537:6 131:7 124:9 41:7
28:9 390:7 312:8 45:6 170:8 54:8 40:8 246:8 61:9 25:8
18:9 167:8 91:9 28:6 4:8 28:8 68:7 58:8 23:6 172:8
78:8 128:8 271:8 246:8 2:8 38:9 63:10 0:8 43:7 15:8
10:8 46:8 93:7 24:7 185:8 52:7 56:8 56:8 4:7 2:6
69:7 155:9 86:7 5:9 69:8 53:9 200:8 56:8 149:9 6:7
12:9 42:9 290:7 15:9 9:7 52:8 57:7 9:7 9:8 96:7
78:6 35:8 34:7 56:9 14:8 44:8 6:8 81:9 6:9 93:7
149:7 38:9 125:7 10:8 100:9 49:9 85:7 17:8 83:8 11:7
33:8 33:7 709:7 2:9 37:7 164:7 75:9 9:7 37:8 24:9
148:6 14:6 7:7 0:6 119:7 216:8 22:9 22:9 79:6 26:6
45:9 5:7 281:7 5:8 37:6 16:9 18:8 6:8 62:9 56:9
31:9 91:6 146:7 56:8 5:7 5:7 6:8 23:7 18:7 41:8
49:6 48:7 84:7 69:7 20:8 85:6 7:8 14:9 6:8 18:8
103:7 191:9 60:6 254:9 4:7 133:7 66:9 26:8 18:6 24:8
39:6 22:9 42:7 70:6 27:8 52:8 14:7 94:9 104:8 8:7
60:8 41:8 230:7 87:8 185:7 59:9 71:7 152:8 32:9 28:6
6:7 82:8 91:6 43:6 33:8 52:8 7:6 169:6 119:7 16:6
76:7 3:8 479:8 39:9 210:8 125:7 235:9 64:6 31:6 36:6
116:6 50:6 153:7 9:7 52:8 57:7 50:8 5:7 112:10 156:7
114:7 65:7 24:8 110:8 221:7 41:8 33:9 117:9 38:7 6:9
53:9 31:9 10:6 91:6 49:8 14:8 51:9 23:7 80:9 241:6
105:8 62:7 35:6 41:8 22:6 78:7 127:7 0:6 211:6 158:8
33:7 15:7 170:8 187:8 90:9 13:9 107:8 291:8 98:8 67:9
68:7 67:8 18:8 24:9 0:8 5:9 104:8 44:6 23:7 46:6
21:10 80:8 13:7 36:7 6:9 149:9 10:8 31:8 14:7 176:7
79:9 1:8 96:9 60:8 20:6 52:8 22:7 110:7 53:7 79:7
8:8 157:8 37:7 43:7 0:8 20:8 51:8 114:7 6:9 18:7
8:8 10:7 56:7 77:9 5:8 98:8 28:9 28:8 106:9 29:8
84:8 24:8 35:8 24:7 157:8 54:8 79:9 7:7 22:7 21:6
37:8 63:8 6:8 14:9 213:8 57:7 54:8 55:7 347:7 61:6
24:8 58:9 35:7 41:9 40:8 24:9 9:8 79:7 47:9 0:8
8:7 41:7 58:7 62:8 143:8 17:7 66:7 70:7 7:6 17:9
170:7 101:7 65:8 72:10 10:9 25:7 11:9 29:8 122:7 62:7
127:8 42:6 17:6 53:6 0:7 56:7 32:8 32:7 78:6 213:8
19:8 28:7 17:6 103:8 39:6 59:8 3:7 5:8 60:8 63:9
24:8 82:9 53:9 94:8 97:7 40:8 11:8 29:9 24:8 100:6
95:8 31:7 98:8 68:7 90:6 6:7 58:7 70:8 10:7 120:8
89:7 50:9 59:6 46:7 118:7 139:10 188:6 15:9 11:7 265:7
49:8 199:6 31:6 14:8 245:9 19:9 34:8 33:8 42:6 195:7
43:7 147:9 31:6 3:9 126:7 498:8 43:8 41:7 51:6 168:9
23:8 34:9 25:7 13:8 135:6 35:9 10:7 19:7 292:8 107:9
86:8 22:8 42:8 1:8 8:9 34:9 58:8 70:7 23:9 56:7
6:7 68:7 239:7 138:8 6:9 209:8 79:8 108:8 5:8 5:6
0:7 23:9 275:7 9:9 102:7 9:8 54:9 58:6 98:7 7:9
8:6 90:7 31:8 402:7 8:8 15:10 9:7 0:8 99:6 175:6
5:8 89:6 1:8 94:7 30:6 78:9 19:7 1:9 18:9 75:8
37:7 7:7 62:7 86:8 19:8 36:6 213:7 9:7 5:7 27:9
50:7 35:7 37:7 32:7 46:9 36:9 94:7 17:7 19:8 123:7
125:7 73:8 145:9 70:9 25:7 27:8 24:8 56:9 1:7 16:9
3:8 6:7 15:9 52:9 24:9 13:9 89:9 131:9 60:6 5:7
34:7 51:7 147:9 2:7 78:7 41:8 6:8 26:10 157:9 62:7
24:9 72:7 44:7 108:7 71:6 138:6 32:8 9:6 263:8 295:6
4:7 28:6 45:9 71:7 66:9 63:8 1:9 339:9 36:9 23:9
16:8 191:8 79:9 7:9 31:7 149:7 136:9 3:7 179:8 23:6
135:9 2:7 209:7 12:8 21:7 164:6 58:8 6:9 5:7 36:7
3:8 35:7 58:9 6:9 160:7 85:7 86:7 222:7 110:9 32:9
56:8 78:9 94:7 27:6 20:9 31:7 28:9 177:9 73:6 181:7
45:8 53:8 138:7 13:9 90:9 38:7 10:8 229:7 5:8 15:8
33:7 134:8 39:6 132:8 33:7 8:7 31:8 26:6 20:7 55:7
55:8 113:7 96:7 311:9 237:8 45:9 70:7 77:6 201:7 207:8
114:9 65:7 12:8 89:8 51:6 68:8 45:7 108:9 44:6 38:6
136:9 112:7 117:8 9:8 88:8 11:8 108:9 38:6 8:6 22:8
36:7 11:6 53:8 65:8 136:9 3:7 22:7 39:8 3:8 46:8
41:7 100:10 22:7 142:9 175:8 103:9 19:8 96:9 88:8 14:8
12:7 15:6 38:7 12:9 207:7 87:7 53:7 167:8 10:8 10:7
66:9 9:7 14:6 423:8 37:8 7:6 185:8 3:8 6:9 72:8
34:8 16:9 97:9 118:8 313:6 290:9 0:9 71:6 48:6 0:9
54:9 241:9 25:8 40:9 134:10 19:6 95:9 255:7 180:8 115:7
57:8 21:6 44:7 224:7 37:7 348:8 62:7 254:6 372:9 37:9
112:8 38:9 102:7 136:7 35:7 9:6 42:8 143:9 66:8 61:7
14:8 66:9 103:9 41:7 60:9 20:8 112:8 72:7 41:8 130:8
154:6 78:7 108:8 37:8 50:6 105:9 33:9 61:8 204:8 164:10
62:8 55:6 84:7 116:8 51:10 24:7 14:9 1:8 35:8 37:8
232:7 89:8 52:9 162:9 13:9 37:7 78:9 45:7 77:9 11:6
126:6 103:6 13:9 5:8 6:7 19:6 119:6 3:8 21:7 37:8
2:6 26:7 46:7 33:8 7:7 48:7 45:7 86:8 71:6 2:7
62:9 60:10 58:7 165:8 55:7 97:8 3:7 339:7 101:9 59:8
14:9 42:8 158:7 17:7 8:8 37:8 18:7 96:7 244:7 101:7
16:7 56:8 3:7 25:6 72:10 4:6 230:7 36:7 121:8 58:9
258:8 36:7 153:8 108:7 59:8 59:8 104:8 64:9 45:9 76:8
5:8 423:8 5:8 90:8 76:8 23:6 117:8 177:7 18:7 101:6
23:10 34:8 56:8 11:8 10:7 33:7 90:6 1:8 27:6 4:7
7:7 42:7 40:7 122:9 121:8 82:7 31:6 4:8 36:9 21:7
114:7 172:7 282:7 220:8 65:8 2:7 5:7 8:8 8:8 114:8
19:9 62:8 71:9 37:6 38:9 46:7 52:7 95:9 49:9 146:7
22:7 12:8 87:7 3:9 4:7 17:8 190:6 92:9 6:8 46:7
164:7 32:8 74:8 19:8 11:7 97:9 10:7 100:7 88:8 24:9
22:9 5:10 184:8 70:8 173:8 112:9 53:7 29:8 51:8 70:6
25:8 64:6 30:9 145:9 3:9 52:9 12:6 0:8 62:6 76:8
6:8 64:9 6:8 71:8 9:8 48:8 17:8 92:6 194:9 123:8
189:9 89:7 114:7 72:8 239:8 6:7 59:9 38:9 18:8 0:7
6:6 26:9 60:9 74:8 78:8 43:9 62:7 113:9 88:8 330:7
90:6 120:7 42:8 7:7 71:9 8:7 9:6 32:8 9:8 16:8
19:7 85:8 19:8 99:8 38:7 34:9 11:9 82:6 2:7
113:11 199:12 442:12 10:9 7:11 435:12 143:12 2:10 156:12 82:11
265:11 45:11 135:13 72:12 95:10 72:12 38:9 101:12 136:12 90:10
321:11 351:10 106:11 84:10 15:11 96:12 3:11 180:10 11:11 49:10
253:11 129:10 92:11 128:12 13:11 78:9 26:10 29:12 26:11 19:11
196:10 349:12 78:11 90:11 259:12 254:12 72:10 47:10 83:11 52:12
10:10 18:11 78:10 52:10 12:11 184:12 127:13 228:12 163:10 707:11
17:11 13:12 59:10 145:9 233:12 90:9 13:12 180:11 147:12 66:12
4:9 78:12 1:11 10:12 113:10 69:11 37:12 2:11 32:10 51:10
11:11 29:10 60:10 119:9 461:11 19:10 4:10 120:12 120:11 65:11
87:11 70:12 173:12 139:12 39:10 51:10 179:12 41:10 263:12 267:11
34:11 39:11 140:11 93:11 82:11 181:11 11:12 8:12 98:12 77:10
125:10 5:10 347:11 141:11 238:12 459:12 26:11 100:10 84:10 118:12
232:10 296:11 48:12 107:11 14:10 218:11 368:12 109:12 132:11 53:9
234:12 127:11 23:13 66:10 439:12 39:10 34:10 151:11 12:10 196:11
11:9 55:11 72:11 43:11 382:11 95:11 1:11 156:11 146:12 36:13
26:11 50:12 101:11 209:12 88:12 4:11 6:9 21:10 61:11 282:11
19:10 122:10 23:10 3:10 21:11 32:11 66:12 111:10 82:12 61:12
268:11 381:12 89:10 76:11 302:10 135:12 60:10 1:9 66:11 369:12
16:10 187:11 4:11 217:11 19:9 109:11 141:11 31:9 234:12 55:10
14:10 314:11 353:12 73:9 43:12 566:12 53:12 78:10 251:10 96:11
108:12 587:12 70:11 0:11 16:10 176:11 74:11 232:11 35:12 113:10
86:10 20:10 109:11 162:9 49:10 74:11 282:10 166:11 8:12 327:11
254:12 132:10 153:12 155:11 22:11 177:11 17:10 92:11 17:12 77:12
5:11 81:11 42:10 107:11 69:11 406:12 225:11 68:10 155:11 198:11
259:11 689:12 115:11 49:12 138:9 27:10 20:10 155:12 4:10 9:12
93:11 18:10 240:12 246:12 103:10 56:12 135:11 201:11 94:9 10:10
69:12 40:12 12:10 315:12 84:11 83:11 167:13 163:12 33:10 49:10
187:10 369:12 107:10 44:11 289:11 91:10 50:10 200:11 11:11 48:12
120:11 178:11 1:11 1:11 60:10 154:11 10:10 37:11 17:10 492:12
35:11 205:10 219:12 228:13 45:11 10:10 14:10 43:10 192:10 7:11
130:12 61:10 80:10 316:12 23:9 83:12 39:12 466:12 21:11 30:12
99:12 233:11 99:10 72:10 67:12 465:12 6:10 1:10 80:10 28:10
0:12 71:10 56:11 146:10 434:11 187:11 75:11 12:10 164:12 333:13
55:10 107:12 18:11 148:9 366:10 72:9 162:12 111:10 192:12 67:10
83:10 70:11 27:9 11:10 95:11 14:12 8:10 8:11 240:9 105:10
46:10 127:12 74:11 15:11 322:11 160:10 673:11 70:11 20:9 87:12
22:11 80:10 234:12 40:10 97:11 7:11 167:12 36:11 230:11 105:10
204:12 208:11 66:9 47:10 39:11 153:10 55:12 186:11 13:11 24:12
62:11 61:9 37:12 22:11 152:10 21:12 270:10 133:12 119:10 300:11
92:10 157:10 126:12 167:10 36:10 72:10 656:12 63:11 37:11 100:12
50:10 24:10 120:11 81:11 85:10 75:10 20:10 148:12 90:12 384:11
61:12 60:10 17:10 80:12 498:12 88:11 79:13 305:12 75:9 160:10
13:11 20:11 59:11 153:12 250:12 149:12 8:10 38:9 54:12 1:11
46:10 126:10 99:11 43:11 42:11 103:10 216:12 4:10 99:11 128:13
18:10 7:10 60:11 44:9 163:12 173:12 47:11 22:11 225:11 45:10
94:11 197:11 153:11 104:11 371:10 12:11 67:11 183:10 5:12 149:12
39:11 34:11 28:10 71:9 25:11 276:11 446:12 135:10 1:10 442:12
35:11 242:10 464:12 32:12 15:11 7:11 40:10 14:10 45:11 78:11
112:9 93:10 39:10 217:10 625:12 66:11 5:12 7:10 17:12 69:10
102:10 47:11 34:11 20:11 73:11 56:11 51:9 162:10 19:11 427:12
162:12 115:11 317:12 73:10 3:10 14:12 6:12 171:11 16:11 17:11
310:11 136:10 559:12 109:11 203:13 186:11 19:10 10:12 339:12 16:11
51:12 110:12 135:12 171:12 111:11 22:10 275:12 459:11 9:11 162:12
84:9 187:10 228:12 354:10 467:12 77:9 47:10 24:11 61:10 43:11
22:9 122:11 42:12 254:11 25:10 84:10 179:9 19:11 304:10 82:10
6:10 14:10 18:12 109:10 42:11 29:10 27:10 58:12 122:10 140:11
90:12 544:12 104:12 222:12 209:11 40:12 310:12 66:12 17:11 86:12
57:11 111:12 58:11 487:11 78:11 59:11 65:11 22:9 87:12 20:10
67:12 32:10 134:12 11:10 305:12 117:9 5:10 40:10 58:11 159:12
51:11 61:10 157:11 127:10 49:12 11:12 0:12 146:12 219:12 61:12
3:10 8:12 8:11 27:10 100:12 258:11 92:11 6:11 193:10 120:10
187:11 48:10 371:12 75:12 175:11 224:12 29:12 81:11 170:12 133:10
4:12 95:10 209:12 34:10 132:12 74:10 5:11 19:10 10:10 90:11
61:11 248:9 171:11 39:12 220:10 404:12 40:11 66:11 319:11 29:11
27:10 56:11 164:11 268:11 451:12 180:12 51:11 6:12 87:12 24:10
63:12 46:11 151:10 67:10 235:12 216:11 282:12 193:11 1:9 120:10
7:9 89:10 149:10 26:13 13:10 12:12 143:12 22:12 113:12 52:11
3:12 60:11 247:12 283:13 18:10 71:11 309:12 136:12 15:12 134:11
0:11 237:12 353:12 101:12 286:11 276:12 56:12 126:10 153:10 6:9
29:10 25:10 116:10 102:11 749:11 55:9 233:12 117:11 157:10 10:11
25:11 271:12 19:10 1:11 86:11 3:10 11:10 32:10 15:10 14:10
221:11 87:10 64:12 54:11 28:9 362:11 89:10 80:12 123:12 49:11
131:10 230:12 117:10 119:10 57:11 9:11 24:10 101:11 84:12 33:12
0:11 176:11 31:11 31:10 92:12 189:11 23:10 227:10 40:12 207:9
203:10 150:11 46:11 5:9 296:11 12:11 30:11 55:10 198:11 133:12
130:10 134:12 100:12 98:12 247:9 57:10 41:11 86:10 132:10 130:13
15:10 202:12 562:12 42:11 53:10 21:10 64:12 14:10 239:9 78:11
39:11 5:10 76:10 21:12 221:11 13:12 161:12 540:11 53:12 32:11
20:11 23:12 83:10 5:10 162:10 109:11 103:11 35:11 175:10 13:10
25:9 34:10 281:11 75:11 78:10 178:11 212:12 40:12 160:12 34:10
71:10 115:11 4:10 212:12 72:12 39:11 81:11 118:11 207:11 4:12
673:12 37:9 65:10 314:12 38:11 3:11 10:10 46:11 10:11 89:10
52:11 2:11 93:12 76:13 26:12 62:12 394:11 61:10 3:10 724:12
40:12 92:11 84:12 7:12 35:10 150:12 56:9 125:10 137:12 164:10
34:11 137:11 196:12 61:11 24:12 127:12 1:11 32:12 187:10 1155:12
114:10 26:10 82:11 68:12 12:11 27:10 148:12 355:12 6:10 7:10
56:12 40:10 17:10 368:12 62:11 130:11 22:11 105:12 57:10 115:9
2:10 17:11 100:12 82:13 0:11 3:10 6:10 134:11 4:10 39:11
178:11 706:11 398:12 95:11 125:10 80:10 43:9 211:13 84:11 641:12
347:12 44:12 125:10 124:12 39:12 266:11 43:9 115:11 17:11 1:12
20:12 40:13 39:11 133:9 169:12 353:12 327:11 123:11 67:12 76:13
80:12 48:11 180:12 76:11 15:11 61:10 11:11 44:10 330:11 118:10
279:12 80:11 10:12 62:10 729:12 291:12 84:11 180:12 124:12 47:9
128:10 24:10 3:10 4:12 25:11 11:13 212:12 25:10 10:10 261:10
35:13 23:9 4:11 198:12 22:10 68:12 224:11 28:9 153:10 67:10
42:12 191:11 8:12 196:11 31:10 16:11 41:11 2:11 147:9 28:11
26:12 25:10 177:10 18:11 288:12 42:11 132:11 289:10 172:11 25:10
142:12 64:10 43:11 56:12 74:10 171:13 225:10 44:10 79:10 51:10
247:11 109:12 163:10 32:10 216:12 58:12 7:11 35:10 90:11 67:11
58:11 12:12 77:9 162:12 44:11 430:12 128:11 22:10 151:12
943:16 472:13 58:12 184:15 671:13 417:15 316:16 240:15 216:14 1195:16
84:14 80:13 2:13 27:13 787:16 163:13 168:15 1187:16 71:15 181:13
863:16 55:12 601:15 81:13 146:16 774:16 136:15 298:13 103:14 188:16
37:14 138:14 760:16 54:13 259:14 211:14 114:15 144:14 245:13 291:13
3433:16 10:15 751:15 292:15 230:12 310:15 50:13 1144:16 661:15 312:14
694:17 558:15 240:13 258:15 8:13 820:16 503:13 119:13 332:16 1208:16
597:16 213:12 1349:16 576:16 53:14 1335:15 179:16 132:15 109:13 1393:16
122:14 173:15 201:16 45:14 633:14 18:14 27:13 199:14 86:14 374:15
57:14 37:16 102:16 266:17 237:14 561:13 20:15 225:14 178:15 428:14
35:14 574:13 182:15 868:15 200:13 2658:16 123:14 152:13 265:15 2891:17
735:14 957:16 66:15 202:13 98:13 207:15 576:17 12:13 60:15 304:16
72:13 281:13 113:14 219:13 120:13 125:15 29:13 25:16 11:14 158:13
80:15 53:13 521:15 34:16 133:15 25:13 2:13 162:13 314:16 574:14
925:15 411:15 41:13 331:14 69:13 5:13 655:17 15:13 893:14 104:13
627:16 146:14 138:14 328:15 2083:16 132:14 397:14 30:13 398:13 219:14
1310:16 1919:16 5:14 212:14 130:13 16:14 223:14 178:14 13:14 118:14
15:15 37:13 1424:15 43:14 280:14 2183:16 1067:16 120:14 398:14 89:12
32:13 7:14 1924:15 143:15 0:16 16:13 289:12 26:16 187:14 383:13
720:15 186:16 182:14 71:15 21:14 625:16 81:13 188:14 112:13 68:12
43:14 357:14 255:15 1243:16 1381:16 31:13 3585:17 179:15 2028:16 358:14
16:15 9:13 5821:16 1112:15 109:17 109:15 246:13 70:13 31:13 54:15
580:15 601:13 325:13 188:14 22:14 627:15 230:16 183:15 1598:16 7:14
1101:16 465:14 14:13 20:15 1603:16 9:14 766:15 2082:16 18:13 839:15
8:13 227:12 620:15 26:13 726:16 26:15 1056:17 11:13 115:14 120:13
59:13 728:14 180:13 125:14 1292:15 37:12 335:15 207:12 188:16 115:13
435:14 90:14 179:16 1118:17 97:14 12:14 296:13 13:15 129:13 320:16
151:15 922:15 277:16 186:13 6:13 6:16 140:14 176:16 59:16 68:14
42:14 635:14 13:13 258:15 633:17 98:15 44:14 801:16 85:13 320:14
21:13 467:17 16:13 98:15 195:14 116:14 81:15 194:13 30:15 371:16
18:13 192:13 55:13 122:14 122:13 121:16 1021:14 643:14 337:15 232:15
612:13 100:16 314:15 983:15 1137:15 92:14 24:12 87:13 285:16 55:15
271:13 133:16 264:15 118:17 46:16 317:12 187:14 508:16 7:12 289:14
3787:17 76:15 152:13 61:13 2:13 988:15 379:15 207:13 1:13 197:14
2133:16 103:14 120:15 653:16 23:15 120:14 5:13 2220:16 258:13 2118:16
914:15 823:16 26:15 115:16 645:13 42:14 410:15 1404:15 25:16 222:14
35:13 807:17 126:15 321:15 48:13 591:15 247:14 522:16 470:15 371:16
434:16 3582:16 17:15 341:14 73:15 86:13 70:13 929:16 322:15 181:13
457:16 71:13 1258:16 184:13 103:12 100:13 712:14 55:14 164:14 30:15
49:13 1545:17 100:12 40:13 180:15 434:13 192:15 311:13 130:13 43:13
3279:16 857:14 40:13 6:14 3315:17 330:13 81:13 0:14 34:13 95:13
1:17 140:15 168:14 32:14 616:17 194:16 392:16 112:15 3417:16 109:14
83:15 113:13 47:13 1589:16 191:15 1632:16 515:13 358:16 4:12 218:16
215:16 19:16 3129:17 530:13 389:15 5005:16 21:13 150:13 361:15 6:15
795:15 155:14 435:15 224:14 27:13 408:14 510:15 896:17 51:13 164:14
18:14 870:14 1162:15 131:14 48:13 331:14 288:16 141:13 199:13 348:15
1045:16 82:14 138:14 170:14 24:15 390:17 159:15 165:14 598:16 66:15
455:14 833:15 439:13 104:14 822:15 205:14 115:14 509:15 5:13 379:13
309:16 1171:16 771:15 35:14 3105:17 23:15 225:13 748:15 36:13 163:14
213:14 661:14 169:15 796:15 601:15 102:15 341:13 86:13 802:17 252:13
525:15 84:13 83:15 89:13 6:16 10:16 262:13 47:15 105:13 120:14
3:14 236:14 784:15 575:15 619:16 172:15 126:13 378:15 385:15 208:15
33:12 10:13 525:14 2426:14 235:14 140:15 85:14 257:13 347:14 1178:15
74:15 346:14 75:15 210:14 183:12 15:14 207:16 84:14 475:15 15:14
2416:15 38:13 50:14 70:13 1042:16 289:14 209:13 25:13 26:15 412:14
62:13 15:13 195:13 5:14 181:14 130:14 232:13 287:17 155:15 1371:16
21:13 104:13 252:14 154:15 123:15 244:13 1004:15 242:13 277:16 52:12
94:15 1383:16 187:14 94:13 4:14 817:15 6:13 1242:17 173:16 762:15
118:16 476:15 64:14 2083:16 25:15 159:13 54:13 531:14 998:15 5892:16
123:14 143:15 8:14 632:16 167:13 1760:15 20:13 2481:16 1582:16 78:14
877:15 371:15 614:13 143:14 253:16 3009:16 718:14 168:15 72:15 33:13
849:16 598:13 175:15 2746:16 119:15 267:14 765:16 203:15 349:15 342:13
160:15 9:14 10:13 198:14 197:13 310:14 149:13 39:14 453:14 96:14
297:12 1433:16 14:14 281:15 65:15 173:15 133:15 76:15 2283:16 669:17
64:14 1965:16 446:15 63:14 1080:16 58:14 75:13 156:14 165:14 110:13
55:13 63:13 55:14 81:14 185:13 383:13 68:13 462:14 51:14 214:14
27:13 147:14 642:14 230:15 85:15 86:14 49:13 146:13 183:15 1082:16
328:15 90:14 147:13 1:14 282:14 324:15 1314:17 134:14 40:14 1317:16
71:13 41:13 582:14 22:13 151:14 775:16 397:14 172:12 1936:15 275:14
355:15 33:16 127:13 144:16 81:13 46:13 121:14 325:15 832:16 300:14
988:16 79:14 51:15 19:15 542:15 11:14 2215:17 23:16 140:15 329:14
318:12 614:16 4:14 711:15 271:15 218:16 1:13 63:13 45:13 642:16
119:16 22:15 337:15 22:12 184:15 323:13 17:16 871:16 191:14 183:13
600:15 737:13 217:15 58:13 88:15 79:15 1113:15 486:15 195:15 61:13
947:16 1077:16 217:13 262:16 197:14 259:13 59:16 428:16 103:13 116:15
2125:16 5830:16 1986:16 112:16 271:16 175:15 143:14 132:12 68:13 78:15
2618:17 1825:16 49:16 1038:16 198:15 65:14 47:14 7:13 62:15 148:12
65:15 2300:15 48:16 371:13 14:15 2027:15 688:16 2069:17 30:13 44:14
227:14 68:13 463:16 1411:17 165:15 34:14 45:15 77:14 694:16 121:14
222:14 38:13 125:16 351:14 399:13 1119:17 12:13 64:13 153:13 2827:16
51:13 1866:16 0:15 66:12 38:14 204:12 289:14 676:15 419:13 248:15
664:16 721:15 7:13 994:16 105:13 230:14 209:14 1271:16 127:13 884:16
1:13 1114:16 32:13 21:15 336:14 230:13 720:17 3978:16 416:14 25:13
274:16 1227:15 779:16 201:17 107:14 2059:16 88:15 49:16 415:14 71:13
108:13 81:15 89:14 1902:16 123:13 824:16 330:14 253:16 118:16 220:16
52:15 107:14 126:15 55:14 472:14 1:13 10:14 135:13 101:15 402:15
152:15 563:13 165:13 228:14 19:14 123:14 434:13 479:15 90:13 51:15
38:14 5357:17 308:13 1020:15 56:15 59:15 2571:16 3683:16 88:15 48:16
137:15 127:13 435:16 1226:15 74:16 446:14 94:15 320:16 18:13 345:14
2264:16 652:16 1161:15 71:13 1645:14 767:15 788:16 2:14 528:15 74:12
1559:16 9:16 1146:16 5:14 58:15 134:15 83:12 257:13 293:15 783:14
109:15 208:14 2405:16 96:13 238:16 203:13 1962:16 26:13 7:14 186:13
80:14 660:16 273:12 1146:16 129:15 16:15 109:13 158:14 233:14 64:15
30:12 764:16 240:14 356:15 152:13 8:15 45:15 164:14 292:15 473:16
101:14 1149:17 248:15 84:14 60:15 27:14 110:12 979:16 34:14 555:15
2212:16 1461:15 258:13 781:16 213:13 435:16 196:16 158:16 64:13 151:13
3431:16 1605:16 516:16 2231:16 708:16 170:15 724:14 957:17 1297:16 228:14
19:14 1023:16 222:12 2725:17 217:15 744:16 282:15 546:16 2504:16 55:16
29:14 122:15 214:14 220:16 61:15 22:15 67:15 945:15 203:14 560:16
345:17 109:14 22:15 212:15 2862:16 242:13 290:14 462:17 2361:16 83:14
584:15 523:16 72:15 527:15 725:16 106:15 462:14 59:12 1027:15
