Music player 760x500
  Sidebar 12,12 184x392 card
    Logo 16,16 104x32 keep
      Mark 0,0 32x32 button "♪"
      Name 40,1 64x30 "Tarab"
    Home 16,76 140x36
      Icon 0,2 32x32 icon "🏠"
      Label 42,8 80x20 "Home"
    Search 16,120 140x36
      Icon 0,2 32x32 icon "🔍"
      Label 42,8 80x20 "Search"
    Library 16,164 140x36
      Icon 0,2 32x32 icon "📚"
      Label 42,8 80x20 "Library"
  Featured 212,12 536x176 banner
    Title 28,32 260x42 "Evening oud"
    Subtitle 28,78 220x20 "Twelve quiet pieces"
    Listen 28,116 110x36 card "Listen"
    Art 396,32 112x112 icon "🌙"
  Heading 212,218 160x26 "Made for you"
  Albums 212,256 536x148
    Desert 0,0 120x140 card
      Cover 22,14 76x76 icon "🏜️"
      Title 10,104 100x20 "Desert"
    Harbor 139,0 120x140 card
      Cover 22,14 76x76 icon "⛵"
      Title 10,104 100x20 "Harbor"
    Garden 277,0 120x140 card
      Cover 22,14 76x76 icon "🌿"
      Title 10,104 100x20 "Garden"
    City 416,0 120x140 card
      Cover 22,14 76x76 icon "🌆"
      Title 10,104 100x20 "City"
  Now playing 12,416 736x72 card
    Cover 14,14 44x44 icon "🎻"
    Track 70,26 120x20 "Longa Nahawand"
    Playback 218,8 300x56 keep
      Previous 86,2 32x32 icon "◂◂"
      Play 132,0 36x36 button "►"
      Next 182,2 32x32 icon "▸▸"
      Timeline 0,46 300x6 field
        Elapsed 0,0 110x6 fill
    Volume 686,18 36x36 icon "🔊"
