time,pressure,temperature_1,temperature_2,salinity_1,salinity_2
0,1.00,-1.7005,-1.6960,31.1995,31.1954
1,2.06,-1.7019,-1.6974,31.2022,31.1968
2,3.07,-1.6979,-1.6965,31.2008,31.1964
3,4.00,-1.7033,-1.6953,31.2010,31.1970
4,4.83,-1.7034,-1.7005,31.1982,31.1951
5,5.58,-1.6994,-1.6971,31.2010,31.1947
6,6.32,-1.6994,-1.6962,31.1987,31.1994
7,7.07,-1.6989,-1.6946,31.1988,31.1945
8,7.90,-1.7007,-1.6972,31.2013,31.1965
9,8.83,-1.7009,-1.6989,31.1990,31.1984
10,9.84,-1.7016,-1.6965,31.2009,31.1930
11,10.00,-1.6999,-1.6944,31.1960,31.1954
12,10.16,-1.7002,-1.6986,31.2010,31.1959
13,10.27,-1.7029,-1.6953,31.2013,31.1979
14,10.30,-1.6971,-1.6963,31.2002,31.1934
15,10.23,-1.6988,-1.6982,31.1991,31.1935
16,10.08,-1.7019,-1.6981,31.2026,31.1919
17,9.92,-1.7029,-1.6965,31.2029,31.1972
18,9.77,-1.7038,-1.7020,31.2007,31.1945
19,9.70,-1.7022,-1.6950,31.2022,31.1963
20,9.73,-1.6995,-1.6961,31.2032,31.1972
21,9.84,-1.6990,-1.6959,31.1969,31.1986
22,10.00,-1.6981,-1.6959,31.1961,31.1947
23,10.16,-1.6983,-1.7006,31.1996,31.1980
24,10.27,-1.7026,-1.6938,31.2011,31.1957
25,10.30,-1.6994,-1.6957,31.2002,31.1983
26,10.23,-1.7013,-1.6978,31.2021,31.1961
27,10.08,-1.7018,-1.6951,31.2029,31.1951
28,9.92,-1.7028,-1.6973,31.1997,31.1954
29,9.77,-1.6972,-1.6991,31.2025,31.1935
30,9.70,-1.7016,-1.6957,31.2023,31.1977
31,9.73,-1.6993,-1.6967,31.2003,31.1972
32,9.84,-1.7004,-1.6964,31.2011,31.1960
33,10.00,-1.6985,-1.6959,31.2040,31.1966
34,10.16,-1.7009,-1.6977,31.2000,31.1978
35,10.27,-1.7007,-1.6962,31.2037,31.1909
36,10.30,-1.7022,-1.6965,31.2008,31.1965
37,10.23,-1.7009,-1.6957,31.2006,31.1950
38,10.08,-1.6951,-1.6963,31.1989,31.1958
39,9.92,-1.7005,-1.6971,31.1945,31.1950
40,9.77,-1.6980,-1.6993,31.1999,31.1979
41,9.70,-1.6983,-1.6940,31.1966,31.1953
42,9.73,-1.7007,-1.6958,31.2022,31.1906
43,9.84,-1.6978,-1.6999,31.2014,31.1930
44,10.00,-1.6996,-1.6946,31.1997,31.1964
45,10.16,-1.6984,-1.6967,31.1998,31.1991
46,10.27,-1.6979,-1.6976,31.2055,31.1937
47,10.30,-1.6982,-1.6975,31.2003,31.1974
48,10.23,-1.6996,-1.6957,31.1969,31.1930
49,10.08,-1.6988,-1.6989,31.1979,31.1931
50,9.92,-1.6975,-1.6955,31.2029,31.1941
51,9.77,-1.7000,-1.6993,31.2015,31.1992
52,9.70,-1.7018,-1.6939,31.2020,31.1956
53,9.73,-1.7039,-1.6942,31.1998,31.1948
54,9.84,-1.6992,-1.6962,31.2030,31.1940
55,10.00,-1.6977,-1.6940,31.2029,31.1956
56,10.16,-1.7015,-1.6950,31.2002,31.1962
57,10.27,-1.6972,-1.6975,31.1954,31.1952
58,10.30,-1.7037,-1.6954,31.2006,31.1948
59,10.23,-1.7000,-1.6953,31.2002,31.1987
60,10.08,-1.7001,-1.6949,31.2030,31.1992
61,9.12,-1.7013,-1.6952,31.1962,31.1938
62,8.17,-1.7039,-1.6949,31.1975,31.1960
63,7.30,-1.7004,-1.6971,31.1988,31.1965
64,6.53,-1.6964,-1.6969,31.2011,31.1980
65,5.84,-1.7004,-1.6995,31.1989,31.1981
66,5.20,-1.7033,-1.6982,31.2020,31.1976
67,4.56,-1.7000,-1.6954,31.2003,31.1936
68,3.87,-1.7031,-1.6983,31.2018,31.1949
69,3.10,-1.7018,-1.6985,31.1969,31.1958
70,2.23,-1.7024,-1.6963,31.1953,31.1967
71,3.00,-1.7013,-1.7009,31.2014,31.1954
72,3.76,-1.7045,-1.6988,31.2006,31.1951
73,4.53,-1.6984,-1.6955,31.2013,31.1967
74,5.38,-1.6973,-1.6957,31.2009,31.1918
75,4.87,-1.6982,-1.6944,31.1994,31.1951
76,6.49,-1.6961,-1.7005,31.2009,31.2008
77,8.44,-1.7019,-1.6956,31.2038,31.1958
78,10.39,-1.6989,-1.6952,31.1982,31.1958
79,12.01,-1.6994,-1.6953,31.1999,31.1956
80,13.08,-1.7020,-1.6977,31.2018,31.1962
81,13.56,-1.7017,-1.6987,31.2053,31.1983
82,13.58,-1.6987,-1.7022,31.2012,31.1970
83,13.42,-1.6966,-1.6961,31.1999,31.1970
84,13.44,-1.7039,-1.6949,31.2006,31.1946
85,13.92,-1.6973,-1.6934,31.1972,31.1947
86,14.99,-1.6994,-1.6966,31.1992,31.1941
87,16.61,-1.6958,-1.6949,31.1976,31.1933
88,18.56,-1.6966,-1.6950,31.2036,31.1976
89,20.51,-1.7017,-1.6965,31.1957,31.1945
90,22.13,-1.7001,-1.6960,31.1985,31.1958
91,23.20,-1.6991,-1.6962,31.2013,31.1964
92,23.68,-1.7006,-1.6954,31.2001,31.1943
93,23.70,-1.7013,-1.6970,31.1998,31.1963
94,23.54,-1.7000,-1.6966,31.1997,31.1935
95,23.56,-1.6992,-1.6949,31.2009,31.1956
96,24.04,-1.6991,-1.6989,31.1962,31.1961
97,25.11,-1.7019,-1.6955,31.1978,31.1907
98,26.73,-1.7021,-1.6938,31.1992,31.1933
99,28.68,-1.7015,-1.6960,31.2010,31.1964
100,30.63,-1.6970,-1.6956,31.2000,31.1972
101,32.25,-1.6967,-1.6951,31.2020,31.1938
102,33.32,-1.7003,-1.6955,31.1994,31.1981
103,33.80,-1.6988,-1.6952,31.1996,31.2011
104,33.82,-1.6975,-1.6974,31.2002,31.2012
105,33.66,-1.7007,-1.6953,31.2020,31.1960
106,33.68,-1.7023,-1.6966,31.2007,31.1983
107,34.16,-1.6984,-1.6970,31.2017,31.1971
108,35.23,-1.2968,-1.2941,32.4021,32.3999
109,36.85,-1.2799,-1.2760,32.4204,32.4135
110,38.80,-1.2553,-1.2554,32.4404,32.4389
111,40.75,-1.2299,-1.2281,32.4628,32.4564
112,42.37,-1.2079,-1.2075,32.4832,32.4753
113,43.44,-1.1991,-1.1994,32.4944,32.4907
114,43.92,-1.1968,-1.1901,32.4993,32.4906
115,43.94,-1.1964,-1.1919,32.4970,32.4915
116,43.78,-1.1945,-1.1911,32.4979,32.4940
117,43.80,-1.1913,-1.1890,32.4942,32.4918
118,44.28,-1.1908,-1.1878,32.5019,32.4981
119,45.35,-1.1748,-1.1760,32.5114,32.5098
120,46.97,-1.1567,-1.1539,32.5316,32.5262
121,48.92,-1.1316,-1.1293,32.5529,32.5478
122,50.87,-1.1099,-1.1120,32.5726,32.5706
123,52.49,-1.0931,-1.0867,32.5927,32.5856
124,53.56,-1.0778,-1.0749,32.6051,32.6014
125,54.04,-1.0716,-1.0703,32.6091,32.6053
126,54.06,-1.0699,-1.0677,32.6082,32.6029
127,53.90,-1.0739,-1.0716,32.6057,32.6037
128,53.92,-1.0739,-1.0697,32.6092,32.6033
129,54.40,-1.0626,-1.0649,32.6156,32.6096
130,55.47,-1.0521,-1.0561,32.6237,32.6217
131,57.09,-1.0337,-1.0272,32.6437,32.6416
132,59.04,-1.0100,-1.0066,32.6655,32.6601
133,60.99,0.4129,-0.9873,32.6882,32.6798
134,62.61,-0.9682,-0.9615,32.7032,32.6997
135,63.68,-0.9535,-0.9528,32.7139,32.7120
136,64.16,-0.9490,-0.9457,32.7192,32.7202
137,64.18,-0.9466,-0.9469,32.7215,32.7161
138,64.02,-0.9489,-0.9501,32.7206,32.7143
139,64.04,-0.9529,-0.9470,32.7222,32.7155
140,64.52,-0.9471,-0.9411,32.7246,32.7213
141,65.59,-0.9299,-0.9276,32.7355,32.7371
142,67.21,-0.9134,-0.9089,32.7530,32.7503
143,69.16,-0.8936,-0.8835,32.7785,32.7693
144,71.11,-0.8697,-0.8670,32.7995,32.7923
145,72.73,-0.8474,-0.8449,32.8148,32.8088
146,812.50,-0.8343,-0.8343,32.8267,32.8234
147,74.28,-0.8278,-0.8262,32.8302,32.8284
148,74.30,-0.8294,-0.8223,32.8338,32.8280
149,74.14,-0.8312,-0.8287,32.8287,32.8259
150,74.16,-0.8294,-0.8260,32.8319,32.8310
151,74.64,-0.8257,-0.8213,32.8416,32.8283
152,75.71,-0.8125,-0.8081,32.8481,32.8446
153,77.33,-0.7925,-0.7883,32.8658,32.8632
154,79.28,-0.7724,-0.7674,32.8871,32.8810
155,81.23,-0.7474,-0.7410,32.9072,32.9058
156,82.85,-0.7243,-0.7222,32.9273,32.9221
157,83.92,-0.7158,-0.7100,32.9390,32.9331
158,84.40,-0.7074,-0.7028,32.9416,32.9406
159,84.42,-0.7033,-0.7051,32.9439,32.9393
160,84.26,-0.7057,-0.7052,32.9437,32.9365
161,84.28,-0.7086,-0.7056,32.9386,32.9410
162,84.76,-0.7011,-0.7034,32.9488,32.9431
163,85.83,-0.6891,-0.6863,32.9562,32.9547
164,87.45,-0.6676,-0.6687,32.9749,32.9703
165,89.40,-0.6496,-0.6435,33.0018,32.9953
166,91.35,-0.6233,-0.6164,33.0188,32.9953
167,92.97,-0.6033,-0.6003,33.0356,32.9953
168,94.04,-0.5909,-0.5880,33.0468,32.9953
169,94.52,-0.5869,-0.5819,33.0544,32.9953
170,94.54,-0.5863,-0.5805,33.0577,32.9953
171,94.38,-0.5857,-0.5859,33.0534,32.9953
172,94.40,-0.5841,-0.5849,33.0533,32.9953
173,94.88,-0.5844,-0.5784,33.0573,32.9953
174,95.95,-0.5708,-0.5695,33.0705,32.9953
175,97.57,-0.5502,-0.5443,33.0878,32.9953
176,99.52,-0.5248,-0.5259,33.1084,32.9953
177,101.47,-0.5007,-0.4997,33.1318,32.9953
178,103.09,-0.4823,-0.4766,33.1476,32.9953
179,104.16,-0.4714,-0.4670,33.1611,33.1588
180,104.64,-0.4668,-0.4656,33.1672,33.1636
181,104.66,-0.4629,-0.4559,33.1666,33.1627
182,104.50,-0.4641,-0.4622,33.1679,33.1581
183,104.52,-0.4665,-0.4696,33.1664,33.1600
184,105.00,-0.4582,-0.4527,33.1700,33.1655
185,106.07,-0.4481,-0.4458,33.1805,33.1791
186,107.69,-0.4276,-0.4246,33.1993,33.1974
187,109.64,-0.4033,-0.4016,33.2224,33.2167
188,111.59,-0.3833,-0.3750,33.2434,33.2365
189,113.21,-0.3593,-0.3578,33.2572,33.2595
190,114.28,-0.3480,-0.3438,33.2725,33.2678
191,114.76,-0.3460,-0.3380,33.2774,33.2727
192,114.78,-0.3420,-0.3395,33.2789,33.2728
193,114.62,-0.3446,-0.3458,33.2750,33.2732
194,114.64,-0.3416,-0.3420,33.2758,33.2753
195,115.12,-0.3392,-0.3341,33.2847,33.2774
196,116.19,-0.3232,-0.3241,33.2935,33.2890
197,117.81,-0.3060,-0.3010,33.3157,33.3056
198,119.76,-0.2840,-0.2789,33.3302,33.3294
199,121.71,-0.2584,-0.2571,33.3548,33.3467
200,123.33,-0.2385,-0.2402,33.3702,33.3665
201,124.40,-0.2280,-0.2225,33.3836,33.3786
202,124.88,-0.2204,-0.2153,33.3886,33.3854
203,124.90,-0.2188,-0.2177,33.3863,33.3898
204,124.74,-0.2186,-0.2240,33.3871,33.3840
205,124.76,-0.2209,-0.2185,33.3869,33.3813
206,125.24,-0.2169,-0.2121,33.3905,33.3866
207,126.31,-0.2043,-0.2051,33.4039,33.3996
208,127.93,-0.1839,-0.1832,33.4205,33.4175
209,129.88,-0.1615,-0.1598,33.4437,33.4412
210,131.83,-0.1357,-0.1317,33.4635,33.4603
211,133.45,-0.1236,-0.1118,33.4815,33.4789
212,134.52,-0.1047,-0.1055,33.4957,33.4907
213,135.00,-0.1037,-0.0965,33.5023,33.4922
214,135.02,-0.0982,-0.0964,33.5011,33.4971
215,134.86,-0.0990,-0.0991,33.5003,33.4937
216,134.88,-0.0999,-0.1000,33.4985,33.4982
217,135.36,-0.0948,-0.0930,33.5017,33.4984
218,136.43,-0.0824,-0.0779,33.5166,33.5128
219,138.05,-0.0635,-0.0577,33.5328,33.5285
220,140.00,-0.0382,0.0531,33.5544,33.5498
221,141.95,-0.0171,0.0776,33.5771,33.5700
222,143.57,0.0037,0.0962,33.5923,33.5918
223,144.64,0.0151,0.1080,33.6076,33.6047
224,145.12,0.0200,0.1153,33.6095,33.6119
225,145.14,0.0206,0.1170,33.6102,33.6091
226,144.98,0.0243,0.1077,33.6090,33.6068
227,145.00,0.0199,0.1117,33.6143,33.6062
228,145.48,0.0225,0.1205,33.6118,33.6136
229,146.55,0.0375,0.1319,33.6296,33.6233
230,148.17,0.0553,0.0577,33.6473,33.6424
231,150.12,0.0798,0.0862,33.6673,33.6636
232,152.07,0.1003,0.1072,33.6895,33.6852
233,153.69,0.1260,0.1223,33.7059,33.7026
234,154.76,0.1422,0.1382,33.7167,33.7134
235,155.24,0.1446,0.1449,33.7249,33.7170
236,155.26,0.1436,0.1450,33.7231,33.7174
237,155.10,0.1381,0.1464,33.7218,33.7160
238,155.12,0.1419,0.1465,33.7194,33.7171
239,155.60,0.1483,0.1512,33.7259,33.7184
240,156.67,0.1625,0.1637,33.7384,33.7338
241,158.29,0.1800,0.1817,33.7542,33.7507
242,160.24,0.2017,0.2047,33.7753,33.7749
243,162.19,0.2236,0.2306,33.7970,33.7958
244,163.81,0.2484,0.2491,33.8154,33.8130
245,164.88,0.2589,0.2581,33.8275,33.8250
246,165.36,0.2633,0.2674,33.8354,33.8314
247,165.38,0.2663,0.2687,33.8336,33.8301
248,165.22,0.2622,0.2651,33.8321,33.8250
249,165.24,0.2623,0.2659,33.8307,33.8286
250,165.72,0.2697,0.2713,33.8421,33.8287
251,166.79,0.2811,0.2808,33.8517,33.8510
252,168.41,0.2959,0.3042,33.8686,33.8629
253,170.36,0.3254,0.3228,33.8907,33.8857
254,172.31,0.3477,0.3495,33.7617,33.7554
255,173.93,0.3676,0.3691,33.7737,33.7741
256,175.00,0.3804,0.3845,33.9383,33.9359
257,175.48,0.3869,0.3890,33.9477,33.9452
258,175.50,0.3841,0.3851,33.9472,33.9445
259,175.34,0.3860,0.3888,33.9426,33.9384
260,175.36,0.3861,0.3855,33.9404,33.9380
261,175.84,0.3951,0.3969,33.9479,33.9438
262,176.91,0.4034,0.4044,33.9636,33.9569
263,178.53,0.4202,0.4280,33.9777,33.9753
264,180.48,0.4457,0.4481,34.0009,33.9949
265,182.43,0.4654,0.4677,34.0192,34.0162
266,184.05,0.4885,0.4917,34.0406,34.0358
267,185.12,0.4999,0.5030,34.0471,34.0470
268,185.60,0.5081,0.5112,34.0563,34.0522
269,185.62,0.5093,0.5104,34.0582,34.0539
270,185.46,0.5060,0.5112,34.0540,34.0504
271,185.48,0.5042,0.5072,34.0584,34.0548
272,185.96,0.5116,0.5156,34.0629,34.0582
273,187.03,0.5268,0.5249,34.0711,34.0693
274,188.65,0.5467,0.5470,34.0885,34.0855
275,190.60,0.5659,0.5685,34.1146,34.1063
276,192.55,0.5906,0.5979,34.1354,34.1297
277,194.17,0.6088,0.6138,34.1541,34.1481
278,195.24,0.6254,0.6261,34.1637,34.1582
279,195.72,0.6294,0.6342,34.1650,34.1638
280,195.74,0.6293,0.6307,34.1675,34.1657
281,195.58,0.6310,0.6313,34.1671,34.1593
282,195.60,0.6311,0.6304,34.1666,34.1604
283,196.08,0.6328,0.6338,34.1720,34.1688
284,197.15,0.6459,0.6494,34.1820,34.1825
285,198.77,0.6640,0.6646,34.2011,34.1960
286,200.72,0.6866,0.6909,34.2235,34.2166
287,202.67,0.7117,0.7179,34.2457,34.2400
288,204.29,0.7317,0.7342,34.2621,34.2596
289,205.36,0.7441,0.7425,34.2739,34.2682
290,205.84,0.7513,0.7518,34.2795,34.2795
291,202.94,0.7131,0.7160,34.2445,34.2385
292,199.86,0.6746,0.6821,34.2122,34.2058
293,196.96,0.6406,0.6478,34.1801,34.1769
294,194.52,0.6149,0.6199,34.1586,34.1528
295,192.67,0.5923,0.5954,34.1380,34.1332
296,191.37,0.5759,0.5804,34.1207,34.1162
297,190.40,0.5638,0.5651,34.1083,34.1023
298,189.43,0.5556,0.5572,34.0963,34.0975
299,188.13,0.5393,0.5367,34.0881,34.0820
300,186.28,0.5195,0.5159,34.0651,34.0609
301,183.84,0.4864,0.4894,34.0393,34.0302
302,180.94,0.4487,0.4514,34.0042,34.0001
303,177.86,0.4151,0.4179,33.9716,33.9662
304,174.96,0.3787,0.3845,33.7911,33.7858
305,172.52,0.3496,0.3563,33.7615,33.7600
306,170.67,0.3304,0.3305,33.8940,33.8862
307,169.37,0.3145,0.3159,33.8749,33.8754
308,168.40,0.2990,0.3064,33.8660,33.8631
309,167.43,0.2897,0.2915,33.8572,33.8516
310,166.13,0.2749,0.2766,33.8428,33.8329
