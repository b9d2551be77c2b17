abbreviation,full,short
SVR,SEVERE,SEVERE
TSTM,THUNDERSTORM,T-STORM
WRNG,WARNING,WARNING
SVR TSTM WRNG,SEVERE THUNDERSTORM WARNING,SEVERE T-STORM WARNING
TOR WRNG,TORNADO WARNING,TORNADO WARNING
FF WRNG,FLASH FLOOD WARNING,FLASH FLOOD WARNING
NWS,NATIONAL WEATHER SERVICE,WEATHER SERVICE
EVAC,EVACUATE,LEAVE
IMMED,IMMEDIATELY,NOW
RTE,ROUTE,RT
HWY,HIGHWAY,HWY
CNTY,COUNTY,CO.
NB,NORTHBOUND,NORTH
SB,SOUTHBOUND,SOUTH
