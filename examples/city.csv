id,topic,label,calls,phone,hours,fallback,pin
missed-pickup,trash and recycling,a missed pickup,9400,555-0101,Mon-Fri 7am-5pm; Sat 8am-12pm,voicemail 7101,
bulky,trash and recycling,bulky item pickup,7100,555-0102,Mon-Fri 7am-5pm; Sat 8am-12pm,voicemail 7102,
schedule,trash and recycling,your collection day,3100,555-0103,Mon-Fri 7am-5pm; Sat 8am-12pm,message Collection days are printed on the lid of your cart.,
cart,trash and recycling,a new or broken cart,2300,555-0104,Mon-Fri 7am-5pm; Sat 8am-12pm,voicemail 7104,
dumping,trash and recycling,illegal dumping,1500,555-0105,Mon-Fri 7am-5pm; Sat 8am-12pm,voicemail 7105,
yard-waste,trash and recycling,yard waste,900,555-0106,Mon-Fri 7am-5pm; Sat 8am-12pm,"message Yard waste is collected on your usual day, from April through November.",
hazardous,trash and recycling,hazardous waste,420,555-0107,Mon-Fri 7am-5pm; Sat 8am-12pm,message Bring paint and chemicals to 40 Depot Road on Saturday mornings.,
compost,trash and recycling,compost bins,160,555-0108,Mon-Fri 7am-5pm; Sat 8am-12pm,voicemail 7108,
potholes,streets,potholes,6200,555-0109,Mon-Fri 8am-5pm,voicemail 7109,
street-lights,streets,street lights,2600,555-0110,Mon-Fri 8am-5pm,voicemail 7110,
signals,streets,a broken traffic signal,1100,555-0111,Mon-Fri 8am-5pm,transfer dispatch,
snow,streets,snow and ice,1000,555-0112,Mon-Fri 8am-5pm,transfer dispatch,
sidewalks,streets,sidewalk repair,640,555-0113,Mon-Fri 8am-5pm,voicemail 7113,
signs,streets,street signs,380,555-0114,Mon-Fri 8am-5pm,voicemail 7114,
sweeping,streets,street sweeping,350,555-0115,Mon-Fri 8am-5pm,message Sweeping days are posted on each block.,
graffiti,streets,graffiti,820,555-0116,Mon-Fri 8am-5pm,voicemail 7116,
water-bill,water,your water bill,8300,555-0117,Mon-Fri 8am-5pm,"message You can pay at any time online, or at the City Hall drop box.",
start-stop,water,starting or stopping service,2100,555-0118,Mon-Fri 8am-5pm,voicemail 7118,
main-break,water,a leak or main break,1300,555-0119,Mon-Fri 8am-5pm,transfer dispatch,
sewer,water,a sewer backup,760,555-0120,Mon-Fri 8am-5pm,transfer main-break,
drains,water,a blocked storm drain,540,555-0121,Mon-Fri 8am-5pm,transfer main-break,
water-quality,water,water quality,230,555-0122,Mon-Fri 8am-5pm,voicemail 7122,
meters,water,meter readings,310,555-0123,Mon-Fri 8am-5pm,voicemail 7123,
tickets,parking,parking tickets,5200,555-0124,Mon-Sat 8am-6pm,"message You can pay or dispute a ticket online, using the number at its top.",
towed,parking,a towed car,2900,555-0125,always,,
abandoned,parking,an abandoned vehicle,1400,555-0126,Mon-Sat 8am-6pm,voicemail 7126,
resident-permit,parking,resident permits,1200,555-0127,Mon-Sat 8am-6pm,voicemail 7127,
driveway,parking,a blocked driveway,880,555-0128,Mon-Sat 8am-6pm,transfer police,
parking-meters,parking,a broken parking meter,260,555-0129,Mon-Sat 8am-6pm,voicemail 7129,
stray,animals,a stray animal,1700,555-0130,daily 7am-7pm,transfer police,
lost-pet,animals,a lost pet,800,555-0131,daily 7am-7pm,voicemail 7131,
dead-animal,animals,dead animal removal,690,555-0132,daily 7am-7pm,voicemail 7132,
pet-license,animals,pet licenses,330,555-0133,daily 7am-7pm,voicemail 7133,
adoption,animals,adopting a pet,300,555-0134,daily 7am-7pm,message The shelter is at 12 Orchard Lane.,
wildlife,animals,wildlife,210,555-0135,daily 7am-7pm,transfer stray,
permits,building and housing,building permits,1900,555-0136,Mon-Fri 8am-5pm,voicemail 7136,
inspections,building and housing,booking an inspection,1600,555-0137,Mon-Fri 8am-5pm,voicemail 7137,
no-heat,building and housing,a home with no heat,720,555-0138,Mon-Fri 8am-5pm,transfer dispatch,
landlord,building and housing,a problem with a landlord,610,555-0139,Mon-Fri 8am-5pm,voicemail 7139,
zoning,building and housing,zoning,340,555-0140,Mon-Fri 8am-5pm,voicemail 7140,
weeds,building and housing,an overgrown lot,450,555-0141,Mon-Fri 8am-5pm,voicemail 7141,
rats,building and housing,rats,580,555-0142,Mon-Fri 8am-5pm,voicemail 7142,
noise,public safety,a noise complaint,3800,555-0143,always,,
police,public safety,nonemergency police,2400,555-0144,always,,
reports,public safety,a copy of a police report,520,555-0145,Mon-Fri 8am-5pm,voicemail 7145,
alarms,public safety,a free smoke alarm,110,555-0146,Mon-Fri 8am-5pm,voicemail 7146,
trees,parks,a fallen or damaged tree,930,555-0147,Mon-Fri 8am-5pm,transfer dispatch,
reservations,parks,reserving a field or shelter,470,555-0148,Mon-Fri 8am-5pm,voicemail 7148,
classes,parks,classes and camps,410,555-0149,Mon-Fri 8am-5pm,voicemail 7149,
pools,parks,swimming pools,280,555-0150,Mon-Fri 8am-5pm,message Pools open from June through August.,
playgrounds,parks,playground repairs,120,555-0151,Mon-Fri 8am-5pm,voicemail 7151,
property-tax,taxes and records,property tax,1500,555-0152,Mon-Fri 8am-5pm,message Property tax can be paid online at any time.,
certificates,taxes and records,birth and death certificates,740,555-0153,Mon-Fri 8am-5pm,voicemail 7153,
business,taxes and records,business licenses,430,555-0154,Mon-Fri 8am-5pm,voicemail 7154,
voting,taxes and records,voter registration,290,555-0155,Mon-Fri 8am-5pm,voicemail 7155,
marriage,taxes and records,marriage licenses,190,555-0156,Mon-Fri 8am-5pm,voicemail 7156,
shelter,community help,a shelter bed,860,555-0157,always,,
seniors,community help,senior services,370,555-0158,Mon-Fri 8am-5pm,voicemail 7158,
bill-help,community help,help paying bills,490,555-0159,Mon-Fri 8am-5pm,voicemail 7159,
operator,operator,an operator,2500,555-0160,daily 7am-7pm,voicemail 7160,0
dispatch,(fallback only),the night dispatcher,,555-0199,Mon-Fri 5pm-8am; Sat-Sun 00:00-24:00; Mon 12am-8am,transfer police,
