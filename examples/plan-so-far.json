{"judges": [
  {"name":"Ada","done":["Bean Sprouts"],"to_do":["Pond Life"]},
  {"name":"Bo","done":[],"to_do":["Bread Mold","Bean Sprouts","Pond Life"]},
  {"name":"Cy","done":["Kite Lift"],"to_do":["Bread Mold","Solar Oven"]},
  {"name":"Dee","done":[],"to_do":["Kite Lift","Pendulums","Solar Oven"]},
  {"name":"Eli","done":[],"to_do":["Pendulums","Solar Oven"]}
]}
