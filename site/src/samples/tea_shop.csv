Order no,Order date,Customer email,Customer name,Address,Zip,City,State,SKU,Product,Unit price,Qty
1001,9/16/2026,maya@example.com,Maya Okafor,12 Linden St,02134,Boston,MA,0027,Sencha,$11.00,1
1001,9/16/2026,maya@example.com,Maya Okafor,12 Linden St,02134,Boston,MA,0045,Jasmine Pearls,$14.00,1
1002,9/16/2026,tom@example.com,Tom O'Brien,48 Pearl St,05401,Burlington,VT,0031,Masala Chai,$9.25,1
1002,9/16/2026,tom@example.com,Tom O'Brien,48 Pearl St,05401,Burlington,VT,0058,Rooibos,$8.50,4
1003,9/17/2026,ines@example.com,Inés Duarte,7 Alder Way,97205,Portland,OR,0012,Earl Grey,$8.50,1
1004,9/20/2026,raj@example.com,Raj Patel,"301 Elm St, Apt 4",02139,Cambridge,MA,0045,Jasmine Pearls,$14.00,1
1004,9/20/2026,raj@example.com,Raj Patel,"301 Elm St, Apt 4",02139,Cambridge,MA,0012,Earl Grey,$8.50,4
1004,9/20/2026,raj@example.com,Raj Patel,"301 Elm St, Apt 4",02139,Cambridge,MA,0027,Sencha,$11.00,3
1005,9/20/2026,maya@example.com,Maya Okafor,12 Linden St,02134,Boston,MA,0110,Tea Strainer,$6.75,1
1005,9/20/2026,maya@example.com,Maya Okafor,12 Linden St,02134,Boston,MA,0058,Rooibos,$8.50,1
1006,9/20/2026,lena@example.com,Lena Fischer,95 Clark St,60614,Chicago,IL,0058,Rooibos,$8.50,3
1006,9/20/2026,lena@example.com,Lena Fischer,95 Clark St,60614,Chicago,IL,0110,Tea Strainer,$6.75,1
1007,9/21/2026,kofi@example.com,Kofi Mensah,6 Harvard Ave,02134,Boston,MA,0012,Earl Grey,$8.50,1
1007,9/21/2026,kofi@example.com,Kofi Mensah,6 Harvard Ave,02134,Boston,MA,0058,Rooibos,$8.50,2
1008,9/24/2026,tom@example.com,Tom O'Brien,48 Pearl St,05401,Burlington,VT,0027,Sencha,$1.10,4
1009,9/24/2026,yuki@example.com,Yuki Tanaka,220 Oak St,97205,Portland,OR,0058,Rooibos,$8.50,4
1009,9/24/2026,yuki@example.com,Yuki Tanaka,220 Oak St,97205,Portland,OR,0031,Masala Chai,$9.25,1
1010,9/24/2026,ada@example.com,Ada Novak,18 Maple St,05401,Burlington,VT,0058,Rooibos,$8.50,1
1010,9/24/2026,ada@example.com,Ada Novak,18 Maple St,05401,Burlington,VT,0110,Tea Strainer,$6.75,2
1011,9/24/2026,ines@example.com,Inés Duarte,7 Alder Way,97205,Portland,OR,0058,Rooibos,$8.50,1
1011,9/24/2026,ines@example.com,Inés Duarte,7 Alder Way,97205,Portland,OR,0104,Glass Teapot,$32.00,4
1012,9/24/2026,sam@example.com,Sam Rivera,54 Webster Ave,60614,Chicago,IL,0058,Rooibos,$8.50,3
1012,9/24/2026,sam@example.com,Sam Rivera,54 Webster Ave,60614,Chicago,IL,0027,Sencha,$11.00,4
1013,9/27/2026,maya@example.com,Maya Okafor,80 Brighton Ave,02134,Boston,MA,0110,Tea Strainer,$6.75,2
1014,9/30/2026,noor@example.com,Noor Haddad,9 Prospect St,02139,Cambridge,MA,0058,Rooibos,$8.50,2
1014,9/30/2026,noor@example.com,Noor Haddad,9 Prospect St,02139,Cambridge,MA,0045,Jasmine Pearls,$14.00,2
1015,10/1/2026,lena@example.com,Lena Fischer,95 Clark St,60614,Chicago,IL,0110,Tea Strainer,$6.75,1
1015,10/1/2026,lena@example.com,Lena Fischer,95 Clark St,60614,Chicago,IL,0027,Sencha,$11.00,1
1016,10/3/2026,raj@example.com,Raj Patel,"301 Elm St, Apt 4",02139,Cambridge,MA,0058,Rooibos,$8.50,3
1017,10/5/2026,yuki@example.com,Yuki Tanaka,220 Oak St,97205,Portland,OR,0104,Glass Teapot,$32.00,2
1017,10/5/2026,yuki@example.com,Yuki Tanaka,220 Oak St,97205,Portland,OR,0045,Jasmine Pearls,$14.00,4
1018,10/5/2026,kofi@example.com,Kofi Mensah,6 Harvard Ave,02134,Boston,MA,0012,Earl Grey,$8.50,3
1018,10/5/2026,kofi@example.com,Kofi Mensah,6 Harvard Ave,02134,Boston,MA,0058,Rooibos,$8.50,1
1019,10/7/2026,ada@example.com,Ada Novak,18 Maple St,05401,Burlingon,VT,0027,Sencha,$11.00,3
1020,10/10/2026,sam@example.com,Sam Rivera,54 Webster Ave,60614,Chicago,IL,0012,Earl Grey,$8.50,1
1020,10/10/2026,sam@example.com,Sam Rivera,54 Webster Ave,60614,Chicago,IL,0104,Glass Teapot,$32.00,4
