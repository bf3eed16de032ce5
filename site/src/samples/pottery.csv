Booked on,Student,Phone,Class code,Class,Day,Teacher,Teacher email,Rate,Fee,Paid
02/10/2026,Sam Lee,0161 496 0101,W1,Wheel basics,Monday,Jo Whitlock,jo@example.org,Member,£32,No
03/10/2026,Marta Kowal,0161 496 0133,R1,Raku firing,Saturday,Amir Nasser,amir@example.org,Member,£52,No
05/10/2026,Hugo Marsh,0161 496 0169,H2,Tiles,Monday,Bea Lindqvist,bea@example.org,Standard,£45,Yes
06/10/2026,Priya Shah,0161 496 0114,H1,Hand building,Saturday,Bea Lindqvist,bea@example.org,Member,£22,No
06/10/2026,Dev Anand,0161 496 0148,G1,Glazing,Tuesday,Amir Nasser,amir@example.org,Standard,£35,No
07/10/2026,Zara Ali,0161 496 0175,W2,Big bowls,Thursday,Jo Whitlock,jo@example.org,Member,£47,Yes
09/10/2026,Owen Price,0161 496 0127,W2,Big bowls,Thursday,Jo Whitlock,jo@example.org,Member,£47,Yes
11/10/2026,Ella Byrne,0161 496 0152,W1,Wheel basics,Monday,Jo Whitlock,jo@example.org,Member,£32,Yes
11/10/2026,Priya Shah,0161 496 0114,R1,Raku firing,Saturday,Amir Nasser,amir@example.org,Member,£52,Yes
12/10/2026,Dev Anand,0161 496 0148,H2,Tiles,Monday,Bea Lindqvist,bea@example.org,Member,£37,Yes
13/10/2026,Zara Ali,0161 496 0175,H1,Hand building,Saturday,Bea Lindqvist,bea@example.org,Member,£22,Yes
15/10/2026,Owen Price,0161 496 0127,G1,Glazing,Tuesday,Amir Nasser,amir@example.org,Standard,£35,Yes
17/10/2026,Ella Byrne,0161 496 0152,G1,Glazing,Tuesday,Amir Nasser,amir@example.org,Member,£27,No
18/10/2026,Sam Lee,0161 496 0101,W2,Big bowls,Thursday,Jo Whitlock,jo@example.org,Standard,£55,Yes
19/10/2026,Marta Kowal,0161 496 0133,W1,Wheel basics,Monday,Jo Whitlock,jo@example.org,Member,£32,Yes
21/10/2026,Hugo Marsh,0161 496 0169,R1,Raku firing,Saturday,Amir Nasser,amir@example.org,Standard,£60,Yes
21/10/2026,Owen Price,0161 496 0127,H2,Tiles,Monday,Bea Lindqvist,bea@example.org,Standard,£45,Yes
22/10/2026,Ella Byrne,0161 496 0152,,Hand building,Saturday,Bea Lindqvist,bea@example.org,Standard,£30,Yes
24/10/2026,Sam Lee,0161 496 0101,H1,Hand building,Saturday,Bea Lindqvist,bea@example.org,Standard,£30,Yes
25/10/2026,Marta Kowal,0161 496 0133,G1,Glazing,Tuesday,Amir Nasser,amir@example.org,Standard,£35,Yes
27/10/2026,Hugo Marsh,0161 496 0169,W2,Big bowls,Thursday,Jo Whitlock,jo@example.org,Member,£47,No
28/10/2026,Priya Shah,0161 496 0114,W1,Wheel basics,Monday,Jo Whitlock,jo@example.org,Standard,£40,No
28/10/2026,Dev Anand,0161 496 0148,R1,Raku firing,Saturday,Amir Nasser,amir@example.org,Member,£52,No
30/10/2026,Zara Ali,0161 496 0175,H2,Tiles,Monday,Bea Lindqvist,bea@example.org,Member,£37,Yes
01/11/2026,Marta Kowal,0161 496 0133,H2,Tiles,Monday,Bea Lindqvist,bea@example.org,Standard,£45,Yes
03/11/2026,Hugo Marsh,0161 496 0169,H1,Hand building,Saturday,Bea Lindqvist,bea@example.org,Standard,£30,Yes
03/11/2026,Priya Shah,0161 496 0114,G1,Glazing,Tuesday,Amir Nasser,amir@example.org,Standard,£35,Yes
04/11/2026,Dev Anand,0161 496 0148,W2,Big bowls,Thursday,Jo Whitlock,jo@example.org,Standard,£55,Yes
04/11/2026,Zara Ali,0161 496 0175,W1,Wheel basics,Monday,Jo Whitlock,jo@example.org,Standard,£40,Yes
05/11/2026,Owen Price,0161 496 0127,R1,Raku firing,Saturday,Amir Nasser,amir@example.org,Standard,£60,Yes
05/11/2026,Ella Byrne,0161 496 0152,R1,Raku firing,Saturday,Amir Nasser,amir@example.org,Standard,£60,Yes
07/11/2026,Sam Lee,0161 496 0101,H2,Tiles,Monday,Bea Lindqvist,bea@example.org,Standard,£45,No
08/11/2026,Dev Anand,0161 496 0148,H1,Hand building,Saturday,Bea Lindqvist,bea@example.org,Member,£22,No
09/11/2026,Zara Ali,0161 496 0175,G1,Glazing,Tuesday,Amir Nasser,amir@example.org,Member,£27,Yes
09/11/2026,Owen Price,0161 496 0127,W2,Big bowls,Thursday,Jo Whitlock,jo@example.org,Member,£47,Yes
11/11/2026,Ella Byrne,0161 496 0152,W1,Wheel basics,Monday,Jo Whitlock,jo@example.org,Member,£32,Yes
11/11/2026,Sam Lee,0161 496 0101,W1,Wheel basics,Monday,Jo Whitlock,jo@example.org,Standard,£40,Yes
12/11/2026,Marta Kowal,0161 496 0133,R1,Raku firing,Saturday,Amir Nasser,amir@example.org,Member,£52,Yes
13/11/2026,Hugo Marsh,0161 496 0169,H2,Tiles,Monday,Bea Lindqvist,bea@example.org,Standard,£45,Yes
14/11/2026,Priya Shah,0161 496 0114,H1,Hand building,Saturday,Bea Lindqvist,bea@example.org,Standard,£30,No
14/11/2026,Sam Lee,0161 496 0190,G1,Glazing,Tuesday,Amir Nasser,amir@example.org,Member,£27,No
14/11/2026,Sam Lee,0161 496 0190,W2,Big bowls,Thursday,Jo Whitlock,jo@example.org,Member,£47,No
