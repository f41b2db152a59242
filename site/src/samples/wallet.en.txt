Wallet 360x640
  Header 0,0 360x64
    Logo 20,16 104x32 keep
      Mark 0,0 32x32 button "◆"
      Name 40,1 64x30 "Dinar"
    Search 260,14 36x36 icon "🔍"
    Alerts 304,14 36x36 icon "🔔"
  Balance card 20,72 320x140 banner
    Caption 28,20 130x18 "Available balance"
    Amount 28,44 180x42 "AED 8,420"
    Card number 28,100 132x22 keep
      First digits 0,0 40x22 "4021"
      Hidden digits 46,0 40x22 "••••"
      Last digits 92,0 40x22 "7788"
  Quick actions 20,228 320x76
    Send 0,0 100x76 card
      Icon 34,10 32x32 icon "💸"
      Label 14,48 72x18 "Send"
    Top up 110,0 100x76 card
      Icon 34,10 32x32 icon "💳"
      Label 14,48 72x18 "Top up"
    Bills 220,0 100x76 card
      Icon 34,10 32x32 icon "🧾"
      Label 14,48 72x18 "Bills"
  Activity 20,322 320x216
    Heading 0,0 140x24 "Recent activity"
    Corner café 0,32 320x56 card
      Icon 12,10 36x36 icon "☕"
      Payee 60,9 130x20 "Corner café"
      Date 60,31 90x16 "Today"
      Sum 236,18 70x20 "18.00"
    Metro card 0,96 320x56 card
      Icon 12,10 36x36 icon "🚇"
      Payee 60,9 130x20 "Metro card"
      Date 60,31 90x16 "Yesterday"
      Sum 236,18 70x20 "50.00"
    Bookshop 0,160 320x56 card
      Icon 12,10 36x36 icon "📚"
      Payee 60,9 130x20 "Bookshop"
      Date 60,31 90x16 "Monday"
      Sum 236,18 70x20 "94.50"
  Pay button 204,568 136x48 button
    Icon 12,10 28x28 icon "📷"
    Label 48,14 78x20 "Scan to pay"
