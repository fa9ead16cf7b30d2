id,topic,label,calls,phone,hours,fallback,pin
holes,streets,potholes,6200,555-0101,Mon-Fri 8am-5pm,voicemail 7101,
signals,streets,a broken signal,1100,555-0102,Mon-Fri 8am-5pm,transfer night,
pools,parks,swimming pools,280,555-0103,closed,message Pools open in June.,
classes,parks,classes and camps,410,555-0104,Mon-Sat 10am-6pm,voicemail 7104,
police,police,the police,2400,555-0105,always,,0
night,(fallback only),the night crew,,555-0199,always,,
