// What the page stores, and what a backup holds, are the same from one version to the next.
import test_tabs
import ./pages {
  begin_trip, edit_leg, gave_up_at_station, open_saved, open_with_plain_trips, shown_answers,
  the_7_42, the_train,
}

with test_tabs

// An earlier version stored these in the first test below, so don't bring them up to date.
const commute_text = `{"goal":{"deadline":510,"reliability":"careful","may_borrow":true},`
  + `"legs":[{"id":1,"mode":"walk","from":"Home","to":"Stop","minutes":5,"runs":[],`
  + `"past_editions":[],"misprints":[]},{"id":2,"mode":"bus","from":"Stop","to":"Station",`
  + `"minutes":20,"runs":[{"departs":375,"arrives":395},{"departs":405,"arrives":425},`
  + `{"departs":435,"arrives":455},{"departs":465,"arrives":485},{"departs":495,"arrives":515}],`
  + `"past_editions":[],"misprints":[]},{"id":3,"mode":"train","from":"Station","to":"City",`
  + `"minutes":32,"runs":[{"departs":342,"arrives":374},{"departs":402,"arrives":434},`
  + `{"departs":462,"arrives":494},{"departs":522,"arrives":554},{"departs":582,"arrives":614},`
  + `{"departs":642,"arrives":674}],"past_editions":[[{"departs":342,"arrives":374},{"departs":402,`
  + `"arrives":434},{"departs":462,"arrives":494},{"departs":522,"arrives":554},{"departs":582,`
  + `"arrives":614}]],"misprints":[{"edition":1,"runs":[{"departs":342,"arrives":372},`
  + `{"departs":402,"arrives":432},{"departs":462,"arrives":492},{"departs":522,"arrives":552},`
  + `{"departs":582,"arrives":612},{"departs":642,"arrives":672}],"spared":[]},{"edition":0,`
  + `"runs":[{"departs":342,"arrives":372},{"departs":402,"arrives":432},{"departs":462,`
  + `"arrives":492},{"departs":522,"arrives":552},{"departs":582,"arrives":612}],"spared":[]}]},`
  + `{"id":4,"mode":"walk","from":"City","to":"Work","minutes":10,"runs":[],"past_editions":[],`
  + `"misprints":[]},{"id":5,"mode":"bike","from":"Home","to":"Station","minutes":25,"runs":[],`
  + `"past_editions":[],"misprints":[]}],"routes":[{"id":1,"name":"By bus","legs":[1,2,3,4]},`
  + `{"id":2,"name":"By bike","legs":[5,3,4]}],"log":[{"date":"2025-03-03","weather":"dry",`
  + `"steps":[{"leg":1,"began":425,"ended":430},{"leg":2,"began":430,"ended":455,`
  + `"ride":{"run":{"departs":435,"arrives":455},"left":435,"edition":0,"answers":[]}},{"leg":3,`
  + `"began":455,"ended":552,"ride":{"run":{"departs":522,"arrives":554},"left":522,"missed":462,`
  + `"edition":0,"answers":[{"departs":462,"fate":"canceled"}]}},{"leg":4,"began":552,`
  + `"ended":562}]},{"date":"2025-03-04","weather":"dry","steps":[{"leg":1,"began":425,`
  + `"ended":430},{"leg":2,"began":430,"ended":455,"ride":{"run":{"departs":435,"arrives":455},`
  + `"left":435,"edition":0,"answers":[]}}],"gave_up":{"legs":[{"leg":3,"edition":0},{"leg":4}],`
  + `"reached":455,"missed":462,"answer":"missed","was_nothing_running":false}}]}`

const unfinished_text = `{"draft":{"date":"2025-03-05","weather":"dry","left_home":"7:05",`
  + `"entries":[{"leg":1,"left":"","ended":"","answers":[],"gave_up":false,`
  + `"was_nothing_running":false,"answers_in_reserve":[]},{"leg":2,"left":"","ended":"",`
  + `"answers":[],"gave_up":false,"was_nothing_running":false,"answers_in_reserve":[]},{"leg":3,`
  + `"run":{"departs":522,"arrives":554},"left":"","ended":"","answers":[{"departs":462,`
  + `"fate":"let_go"}],"gave_up":true,"was_nothing_running":false,`
  + `"answers_in_reserve":[{"departs":462,"fate":"let_go"}]},{"leg":4,"left":"","ended":"",`
  + `"answers":[],"gave_up":false,"was_nothing_running":false,"answers_in_reserve":[]}],`
  + `"set_aside":[],"is_same_all_week":false}}`

test "answers, giving up, a correction and an unfinished trip are stored as they always were" {
  tab = open_with_plain_trips(0)
  begin_trip(tab, "2025-03-03")
  tab.type("Train left Station", "8:42")
  tab.type(the_7_42, "Canceled")
  tab.click("Save trip")
  begin_trip(tab, "2025-03-04")
  tab.click(gave_up_at_station)
  tab.type(the_7_42, "Missed")
  tab.click("Save trip")

  edit_leg(tab, the_train, "Timetable", "5:42 every 60 until 10:42")
  edit_leg(tab, the_train, "Usual minutes", "32")
  tab.click("I'm correcting it")

  begin_trip(tab, "2025-03-05")
  tab.type("Which Train from Station to City", "The 8:42")
  tab.type(the_7_42, "Let it go")
  for press in [gave_up_at_station, "Finish later"] { tab.click(press) }
  expect tab.stored(:local, "commute") == commute_text
  expect tab.stored(:local, "unfinished-trip") == unfinished_text
}

test "what an earlier version stored gives the same backup, and its unfinished trip goes on" {
  tab = open_saved(commute_text, address: "/?screen=log")
  tab.store(:local, "unfinished-trip", unfinished_text)
  tab.reload()
  tab.click("Download a backup")
  expect tab.downloads()[0].text() == commute_text

  tab.click("Finish trip")
  expect tab.is_checked(gave_up_at_station)
  tab.click(gave_up_at_station)
  expect shown_answers(tab) == ["Let it go"]
}
