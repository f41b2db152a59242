Music player 760x500
  Sidebar 564,12 184x392 card
    Logo 52,16 104x32
      Mark 0,0 32x32 button "♪"
      Name 40,1 64x30 "Tarab"
    Home 16,76 140x36
      Icon 108,2 32x32 icon "🏠"
      Label 18,8 80x20 "الرئيسية"
    Search 16,120 140x36
      Icon 108,2 32x32 icon "🔍"
      Label 18,8 80x20 "بحث"
    Library 16,164 140x36
      Icon 108,2 32x32 icon "📚"
      Label 18,8 80x20 "مكتبتي"
  Featured 12,12 536x176 banner
    Title 308,32 200x42 "عود المساء"
    Subtitle 288,78 220x20 "اثنتا عشرة مقطوعة هادئة"
    Listen 398,116 110x36 card "استمع"
    Art 28,32 112x112 icon "🌙"
    New badge 330,122 56x24 card "جديد"
  Heading 438,218 110x26 "مختارة لك"
  Albums 12,256 536x148
    Desert 416,0 120x140 card
      Cover 22,14 76x76 icon "🏜️"
      Title 10,104 100x20 "صحراء"
    Harbor 139,0 120x140 card
      Cover 22,14 76x76 icon "⛵"
      Title 10,104 100x20 "ميناء"
    Garden 277,0 120x140 card
      Cover 22,14 76x76 icon "🌿"
      Title 10,104 100x20 "حديقة"
    City 0,0 120x140 card
      Cover 22,14 76x76 icon "🌆"
      Title 10,104 100x20 "مدينة"
  Now playing 12,416 736x72 card
    Cover 678,14 44x44 icon "🎻"
    Track 546,26 120x20 "لونجا نهاوند"
    Playback 218,8 300x56
      Previous 86,2 32x32 icon "◂◂"
      Play 132,0 36x36 button "►"
      Next 182,2 32x32 icon "▸▸"
      Timeline 0,46 300x6 field
        Elapsed 190,0 110x6 fill
    Volume 14,8 36x36 icon "🔊"
