Wallet 360x640
  Header 0,0 360x64
    Logo 236,16 104x32
      Mark 72,0 32x32 button "◆"
      Name 0,1 64x30 "Dinar"
    Search 64,14 36x36 icon "🔍"
    Alerts 20,14 36x36 icon "🔔"
  Balance card 20,72 320x140 banner
    Caption 210,20 100x18 "الرصيد المتاح"
    Amount 150,44 160x42 "8,420 د.إ"
    Card number 178,100 132x22
      First digits 0,0 40x22 "4021"
      Hidden digits 46,0 40x22 "••••"
      Last digits 92,0 40x22 "7788"
  Quick actions 20,228 320x76
    Send 0,0 100x76 card
      Icon 34,10 32x32 icon "💸"
      Label 14,48 72x18 "إرسال"
    Top up 110,0 100x76 card
      Icon 34,10 32x32 icon "💳"
      Label 14,48 72x18 "شحن"
    Bills 220,0 100x76 card
      Icon 34,10 32x32 icon "🧾"
      Label 14,48 72x18 "فواتير"
  Activity 20,322 320x216
    Heading 0,0 112x24 "آخر العمليات"
    Corner café 0,32 320x56 card
      Icon 272,10 36x36 icon "☕"
      Payee 142,9 118x20 "مقهى الزاوية"
      Date 190,31 70x16 "اليوم"
      Sum 14,18 70x20 "18.00"
    Metro card 0,96 320x56 card
      Icon 272,10 36x36 icon "🚇"
      Payee 142,9 118x20 "بطاقة المترو"
      Date 190,31 70x16 "أمس"
      Sum 14,18 70x20 "50.00"
    Bookshop 0,160 320x56 card
      Icon 272,10 36x36 icon "📚"
      Payee 142,9 118x20 "المكتبة"
      Date 190,31 70x16 "الاثنين"
      Sum 14,18 70x20 "94.50"
  Pay button 204,568 136x48 button
    Icon 96,10 28x28 icon "📷"
    Label 10,14 78x20 "امسح وادفع"
