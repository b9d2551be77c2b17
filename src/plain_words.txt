A A.M ABOUT ABOVE ACCIDENT ACROSS ACT ACTION ACTIVE ADVISED ADVISORY AFFECTED AFTER AFTERNOON AGAIN
AHEAD AIR AIRPORT ALERT ALL ALONG ALSO AM AMBER AN AND ANIMAL ANY ANYONE APPROACHING ARE AREA AROUND
AS AT ATTEMPT AUTHORITIES AVAILABLE AVALANCHE AVENUE AVOID AWAY
BACK BASEMENT BAY BE BEACH BECAUSE BEEN BEFORE BEGIN BEHIND BEING BELOW BETWEEN BLACK BLIZZARD BLOCK
BLOCKED BLOWING BLUE BOIL BOTH BOTTLED BOULEVARD BRIDGE BRING BUILDING BUS BUT BY
CALL CAN CANCELED CANCELLED CANNOT CANYON CAR CAUSE CAUTION CENTER CENTRAL CHANNEL CHECK CHEMICAL
CHILD CHILDREN CHURCH CITY CIVIL CLEAR CLOSE CLOSED CLOSURE COAST COASTAL COLD COMMUNITY CONDITION
CONFIRMED CONTACT CONTINUE COUNTIES COUNTY COVER CRASH CREEK CREW CROSS CURFEW
DAM DAMAGE DAMAGING DANGER DANGEROUS DAY DEBRIS DEGREE DELAY DENSE DETAIL DETOUR DISTRICT DO DON'T
DOOR DOWN DOWNED DOWNTOWN DRINK DRINKING DRIVE DRIVING DROWN DRY DUE DURING DUST
EARLY EARTHQUAKE EAST EASTBOUND EASTERN EFFECT EMERGENCY END ENTER EVACUATE EVACUATION EVACUEE
EVENING EVERYONE EXIT EXPECT EXPECTED EXPIRE EXTENDED EXTREME
FAILURE FALLING FAMILY FEET FIND FIRE FLASH FLOOD FLOODED FLOODING FLOOR FOG FOLLOW FOLLOWING FOOD
FOOT FOR FORECAST FREEZE FREEZING FRIDAY FROM FROST FURTHER
GAS GET GO GRAY GREEN GROUND GUST
HAIL HAS HAVE HAZARD HAZARDOUS HE HEALTH HEAT HEAVY HELP HER HERE HIGH HIGHER HIGHWAY HILL HIS HOME
HOSPITAL HOUR HOUSE HURRICANE
I ICE ICY IF IMMEDIATE IMMEDIATELY IMMINENT IN INCH INCHES INCLUDE INCLUDING INDOORS INFORMATION
INSIDE INSTRUCTION INTERIOR INTERSTATE INTO IS ISLAND ISSUED IT ITS
KEEP
LAKE LANE LARGE LAST LATE LATER LEAK LEAVE LEFT LEVEE LEVEL LIFE LIFTED LIGHT LIGHTNING LIKELY LINE
LOCAL LOCATED LOCATION LOCK LOW LOWER LOWEST
MAIN MAJOR MANDATORY MAY MEDICAL MEDICATION MIDNIGHT MILE MINOR MINUTE MISSING MOBILE MONDAY MORE
MORNING MOST MOUNTAIN MOVE MOVING MUST MY
NATIONAL NEAR NEAREST NEED NEW NEXT NIGHT NO NOON NORTH NORTHBOUND NORTHEAST NORTHERN NORTHWEST NOT
NOTICE NOW
OF OFF OFFICE OFFICIAL ON ONE ONLY OPEN OR ORDER ORDERED OTHER OUR OUT OUTAGE OUTDOORS OUTSIDE OVER
OVERNIGHT
P.M PARK PART PEOPLE PER PERSON PET PHONE PLACE PLAN PLEASE PM POLICE POSSIBLE POWER PREPARE
PROPERTY PROTECT PUBLIC
RADAR RADIO RAIN RAINFALL READY RED REMAIN REPORT REPORTED RESIDENT RETURN RIGHT RISING RISK RIVER
ROAD ROOM ROUTE
SAFE SAFETY SATURDAY SCHOOL SEE SEEK SEEN SERVICE SEVERE SHE SHELTER SHERIFF SHOULD SIDE SIZE SLEET
SLOW SMALL SMOKE SNOW SO SOME SOON SOUTH SOUTHBOUND SOUTHEAST SOUTHERN SOUTHWEST SPILL STATE STATION
STAY STOP STORM STREAM STREET STRONG STURDY SUNDAY SURGE SYSTEM
TAKE TAP TEST THAN THAT THE THEIR THEM THEN THERE THESE THEY THIS THOSE THREAT THREATENING THREE
THROUGH THUNDERSTORM THURSDAY TIME TO TODAY TOMORROW TONIGHT TORNADO TOWARD TOWN TRAFFIC TRAVEL TREE
TROPICAL TRUCK TRY TSUNAMI TUESDAY TUNE TUNED TURN TWO
UNDER UNLESS UNSAFE UNTIL UP UPDATE UPPER URGED USE
VALLEY VEHICLE VERY VIA VISIBILITY VISIT VOLUNTARY
WAIT WALK WARNING WAS WATCH WATER WAVE WAY WE WEATHER WEDNESDAY WEEK WERE WEST WESTBOUND WESTERN
WHEN WHERE WHICH WHILE WHITE WHO WHY WILDFIRE WILL WIND WINDOW WINTER WITH WITHIN WITHOUT
YEAR YOU YOUR
ZONE
