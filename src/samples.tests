// Catalogs and calendars that several files of tests use.

pub const town = """
  id,topic,label,calls,phone,hours,fallback,pin
  lights,streets,a broken street light,300,555-0101,Mon-Fri 8am-5pm,transfer night,
  holes,streets,a hole in the road,320,555-0102,Mon-Fri 8am-5pm,voicemail 7102,
  signs,streets,a missing street sign,290,555-0103,Mon-Fri 8am-5pm,message Report it online.,
  help,help,an operator,900,555-0100,Mon-Fri 8am-5pm,voicemail 7100,0
  night,(fallback only),the night crew,,555-0199,Mon-Fri 5pm-11pm,voicemail 7199,

  """
