title: How should we show the spring collection?

proposal popup by Ana: Open a pop-up shop in Lisbon for three weeks
proposal film by Kenji: Release a short film and sell online

point footfall by Ana: The market square sees 9,000 visitors on a weekend.
  supports popup with permit
point permit by Tomás: We can get a trading permit by March.
point backlog by Priya: The council has a five-month backlog of permits.
  challenges permit
point fast-track by Tomás: Stalls under 20 m² go through in two weeks.
  challenges backlog
point tourists by Kenji: Those visitors are tourists, who don't carry furniture home.
  challenges footfall + permit -> popup
point shipping by Ana: We already ship flat-packed to 30 countries.
  challenges tourists -> footfall + permit -> popup

point press by Noor: Two magazines will cover any launch before April.
  supports popup
  supports film
point verbal by Priya: Neither editor has put that in writing.
  challenges press
point signed by Noor: Both signed letters of intent on Monday.
  challenges verbal

point crew by Kenji: A film crew has offered us two free days.
  supports film with studio
point studio by Wanjiru: The workshop is empty in February.
point kiln by Tomás: The new kiln is being fitted all that month.
  challenges studio
point touch by Wanjiru: People won't buy a chair that they haven't sat in.
  challenges film
  challenges returns
point returns by Priya: Free returns take the risk out of buying unseen.
  challenges touch
