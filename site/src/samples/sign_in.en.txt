Sign in 360x640
  Top bar 0,0 360x64
    Back 20,14 36x36 icon "←"
    Help 290,22 50x20 "Help"
  Picture 132,80 96x96 icon "🔐"
  Intro 24,200 312x68
    Title 0,0 210x36 "Welcome back"
    Subtitle 0,44 230x20 "We’ll text you a one-time code."
  Phone label 24,294 120x18 "Phone number"
  Phone number 24,318 312x52 field
    Flag 12,12 28x28 icon "🇦🇪"
    Country code 52,14 48x24 "+971"
    Digits 108,14 112x24 "50 123 4567"
  Remember me 24,388 312x24
    Checkbox 0,0 24x24 button "✓"
    Label 34,2 150x20 "Keep me signed in"
  Send code 24,444 312x52 button "Send code"
  Language 24,572 120x40 card
    Globe 6,6 28x28 icon "🌐"
    Label 40,10 64x20 "English"
