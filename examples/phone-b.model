# A later phone with the same battery, which is glued over the coil here.
model phone-b

part display
part battery
  fits battery-3110
  after display
  destroys coil
part coil
  after battery
