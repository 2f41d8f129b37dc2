# The widths of Liberation Sans, which has Arial's and Helvetica's. Each line gives the regular and
# the bold width, in whole hundredths of the font's size, and then the characters that have them.
16 16 ⁄∕
18 23 ′
19 23 '
22 27 ijlįĵĺļłſΐίιϊіј‘’‚‛
25 27 |¦
27 27 ,./I\·ÌÍÎÏìíîïĨĩĪīĬĭĮİıΙΪІЇ∙∫
27 28 ї
27 33 !:;[]ftţŧț;·
29 38 ľ
32 48 ℓ
33 33 ()-`¡¨²³´¸¹ˆˇˉ˘˙˚˛˜˝΄‐‑‹›‾
33 38 r{}ŕŗř
33 46 ΅
33 47 ŀ
33 50 “”„
35 35 •▪▫◦
35 47 "″
36 36 º
36 39 ⁿ
36 41 гѓ
37 37 ª
37 47 ť
38 38 *
38 47 Ί
39 39 °
39 44 τ
41 44 ґ
43 50 кќ
44 44 ξ
44 45 έ
44 46 ζ
44 47 ε
44 55 ĳ
45 48 т
45 49 з
46 58 ^
48 48 Ґ
48 52 ς
49 49 ∂◊
50 50 zźżž↑↓↕↨♪
50 55 JcksvxyçýÿćĉċčĴķĸśŝşšŷșγκλνЈсухѕўỳ
50 60 ‼
50 61 ﬁﬂ
51 51 ♦
51 55 эє
52 57 χ
52 58 ч
52 61 ь
53 53 ♠
53 55 ¶
53 61 в
54 54 ±÷√≈≠≤≥
54 56 ЃГ
54 58 ΰυϋύя
54 60 п
55 54 θ
55 55 #$0123456789_ae¢£¤¥§«¯»àáâãäåèéêëāăąēĕėęěƒǻаеѐё–‗†‡₣₤€
55 60 Γδнџ
55 61 ?LbdghnopquðñòóôõöùúûüþđĝğġģĥħĹĻĽĿŁńņňŋōŏőũūŭůűųήηοόийорђћѝѳ
56 61 ρ
57 57 µ
57 61 άαβμбц
58 58 +<=>~¬×−≡⌐
58 61 ЌК
58 63 дл
59 59 ♥
60 60 ℮⌂⌠⌡■□○●◘◙
60 62 З
60 70 ŉ
61 60 Σ
61 61 FTZ¿ßøŢŤŦŹŻŽǿȚΖΤТ∆
61 68 σ
61 71 ď
62 62 │
62 72 ъ
63 62 ЎУ
64 64 Ξ
64 71 φ
65 65 ♣
65 70 Л
65 71 БЬ
66 66 EPSVXYÈÉÊËÝÞĒĔĖĘĚŚŜŞŠŶŸȘΕΛΡΥΧΫЀЁЅЕРХỲ
66 70 Чж
66 71 Δ
66 72 &ABKÀÁÂÃÄÅĀĂĄĶǺΆΑΒΚАВ
67 71 Д
68 73 м
68 76 π
70 70 ─┌┐└┘├┤┬┴┼═║╒╓╔╕╖╗╘╙╚╛╜╝╞╟╠╡╢╣╤╥╦╧╨╩╪╫╬▀▄█▌▐░▒
71 71 ЄЏИЙПЭ∑∞
71 72 ∩
71 75 ψ
71 85 ы
72 71 Я
72 72 CDHNRUÇÐÑÙÚÛÜĆĈĊČĎĐĤĦŃŅŇŊŔŖŘŨŪŬŮŰŲΗΝΠЍНС▓
72 77 wŵẁẃẅ
73 73 ©®Ц
73 78 Ĳ
74 80 Ω
75 75 ♀♂♫♬
75 83 Ώ
75 85 ю
76 76 Ω
76 85 Ф
77 77 GOQÒÓÔÕÖØĜĞĠĢŌŎŐǾΘΟОѲ
77 82 Ό
78 84 ωώ
78 85 Έ
79 82 Φ
79 86 Ъ
80 83 ш
81 90 њ
82 82 ∏
82 84 щ
82 87 ф
83 80 Ψ
83 83 M¼½¾ΜМ⅛⅜⅝⅞
83 88 m
83 90 Ή
85 87 Ћ
85 92 Ύ
86 88 Ђ
88 88 %æǽ℅
88 97 Ы
90 96 љ
91 91 ☼
91 100 Ш
92 90 Ж
93 101 Щ
94 94 WœŴẀẂẄ
97 97 ∟
98 98 ▲►▼◄
100 100 ÆŒǼ—―…‰™←→↔▬
101 97 @
101 103 Ю
101 106 Њ
102 102 ☺
105 105 ☻
105 109 Љ
107 111 №
109 109 ₧
