Sign in 360x640
  Top bar 0,0 360x64
    Back 304,14 36x36 icon "→"
  Picture 132,80 96x96 icon "🔐"
  Intro 24,200 312x68
    Title 142,0 170x36 "أهلاً بعودتك"
    Subtitle 0,44 200x20 "سنرسل لك رمزاً برسالة نصية."
  Phone label 256,294 80x18 "رقم الهاتف"
  Phone number 24,318 312x52 field
    Flag 12,12 28x28 icon "🇦🇪"
    Country code 52,14 48x24 "+971"
    Digits 108,14 112x24 "50 123 4567"
  Remember me 24,388 312x24
    Checkbox 288,0 24x24 button "✓"
    Label 218,2 60x20 "تذكرني"
  Send code 24,444 312x52 button "أرسل الرمز"
  Language 192,572 144x40 card
    Globe 110,6 28x28 icon "🌐"
    Label 40,10 64x20 "العربية"
