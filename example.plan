# A station's line lists the pallets that it starts with. It may have several lines.
station dock P1 P2
station chill P3
station freezer P4

# Routes are one-way, and have to lead from every station to every other.
route dock chill
route chill freezer
route freezer dock
