// Catalogs and calendars that several files of tests use.

pub const town = """
  id,topic,label,calls,phone,hours,fallback,pin
  lights,streets,a broken street light,300,555-0101,Mon-Fri 8am-5pm,transfer night,
  holes,streets,a hole in the road,320,555-0102,Mon-Fri 8am-5pm,voicemail 7102,
  signs,streets,a missing street sign,290,555-0103,Mon-Fri 8am-5pm,message Report it online.,
  help,help,an operator,900,555-0100,Mon-Fri 8am-5pm,voicemail 7100,0
  night,(fallback only),the night crew,,555-0199,Mon-Fri 5pm-11pm,voicemail 7199,

  """

pub const resort = """
  id,topic,label,calls,phone,hours,fallback,pin
  holes,streets,potholes,6200,555-0101,Mon-Fri 8am-5pm,voicemail 7101,
  signals,streets,a broken signal,1100,555-0102,Mon-Fri 8am-5pm,transfer night,
  pools,parks,swimming pools,280,555-0103,closed,message Pools open in June.,
  classes,parks,classes and camps,410,555-0104,Mon-Sat 10am-6pm,voicemail 7104,
  police,police,the police,2400,555-0105,always,,0
  night,(fallback only),the night crew,,555-0199,daily 5pm-8am,transfer police,

  """

// A calendar's rows, for `resort`.
pub const holidays = """
  2027-07-05,Independence Day,all,closed
  2027-07-05,Independence Day,office pools,10am-4pm
  2027-08-02 to 2027-08-06,staff training,all,closed
  2027-08-02 to 2027-08-06,staff training,topic streets,usual
  2027-08-06,staff training,office signals,closed
  2027-08-06,staff training,office night,00:00-24:00
  2027-12-24,Christmas Eve,all,8am-12pm

  """

pub const city: Str = embed "../examples/city.csv"

pub fn permits_open(hours: Str) -> Text {
  """
    id,topic,label,calls,phone,hours,fallback,pin
    permits,building,permits,100,555-0101,"{hours}",voicemail 7101,
    """
}
