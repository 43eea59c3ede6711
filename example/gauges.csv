name,latitude,longitude,mm
Airport,19.05,73.3,15.0
Mill,18.95,73.25,6.3
School,19.1,73.35,21.9
Dam,18.9,73.45,3.2
Farm,18.5,73.25,16.0
Bridge,19.2,73.4,6.4
Orchard,18.73,73.3,52.0
Harbour,19.0,72.5,0
Pass,19.5,73.25,4.5
Temple,19.0,73.3,
