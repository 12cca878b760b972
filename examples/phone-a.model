# A phone that opens from the front.
model phone-a

area top
  next-to middle
area middle
area bottom
  next-to middle

part screws
  consumable
  at bottom
part seal
  consumable

part display
  fits display-6.1
  at top middle
  after screws
  destroys seal
part earpiece
  inside display
  at top

part battery
  fits battery-3110
  at middle
  after display
part camera
  at top
  after display
part board
  at middle
  after battery camera

# The antenna is glued over the port, and tears unless it's lifted out first.
part antenna
  at bottom
  after battery
part port
  at bottom
  after display
  destroys antenna

# The coil is only reached by cracking the glass.
part back-glass
  at top middle bottom
  destroys back-glass
part coil
  at middle
  after back-glass
