title: Which type system for the museum rebrand?

proposal custom by Ana (Lisbon, Mon 09:10): Commission a custom typeface
proposal licence by Kenji (Osaka, Mon 18:40): License an existing family
proposal open by Wanjiru (Nairobi, Tue 08:05): Use an open-source family and modify it

point distinct by Ana: The museum wants to look like nobody else.
  supports custom
  supports open with modify
point modify by Wanjiru: The open licence lets us redraw the key glyphs.
point budget by Priya: The client has 40k set aside for type.
  supports custom with quote
  supports licence
point quote by Tomás: The foundry quoted 35k for four weights.
point scripts by Kenji: That quote covers Latin only; signage needs Arabic and Japanese.
  challenges budget + quote -> custom
point fallback by Ana: We can pair it with an open family for the other scripts.
  challenges scripts -> budget + quote -> custom
point mismatch by Noor: Paired scripts looked second-class in the airport job.
  challenges fallback
point deadline by Priya: Signage goes to the fabricator on 1 May.
  supports licence
  supports open
  challenges custom with nine-months
point nine-months by Kenji: A custom family takes nine months.
point display-first by Tomás: The foundry can deliver the display cut in ten weeks.
  challenges nine-months
point coverage by Kenji: The commercial family covers all three scripts.
  supports licence
point pageviews by Noor: Its web licence is metered, and the museum has 4M visits a year.
  challenges licence
point flat-fee by Kenji: They offer a flat fee to non-profits.
  challenges pageviews
point trading-arm by Priya: The shop is run by a trading company, which isn't a non-profit.
  challenges flat-fee
point skills by Tomás: None of us has drawn Arabic.
  challenges distinct + modify -> open
point noor-can by Noor: I drew the Arabic for two newspapers.
  challenges skills
point maintain by Priya: A modified font is ours to maintain for ever.
  challenges open
  challenges upstream
point upstream by Wanjiru: The upstream project will merge our changes.
  challenges maintain
point free by Wanjiru: It costs nothing in licences.
  supports open
point tested by Noor: Low-vision visitors read both off-the-shelf families well in our test.
  supports open
  supports licence
