// An upload that's accepted has had none of its logs left out.
import server/scenarios
import ./helpers {
  add_cellar, add_red, log_file, post_form, post_logs, settle, sign_up, with_server,
}

with scenarios

test "a log with no file name refuses the upload, and a label doesn't" {
  with_server(() => {
    ann = sign_up("ann")
    cellar = add_cellar(ann)
    red = add_red(ann, cellar)
    (summer, autumn) = ("2023-07-01T06:00:00Z 182", "2023-10-01T06:00:00Z 128")
    refused = post_form(ann, cellar, [log_file(summer), :field("log", autumn)])
    expect refused.status() == 400 and refused.text_at("error") == "bad_log"
    expect refused.contains("a log needs a file name") and ann.get(cellar).int_at("readings") == 0

    labeled = post_form(ann, cellar, [log_file(summer), :field("log", "north wall")])
    expect labeled.status() == 202 and labeled.int_at("received") == 1
    settle(ann, cellar)
    expect ann.get(red).text_at("forecast.closes_on") == "2038-04-18"

    both = post_logs(ann, cellar, [summer, autumn])
    expect both.status() == 202 and both.body == `{"received":2,"added":1}`
    settle(ann, cellar)
    expect ann.get(red).text_at("forecast.closes_on") == "2046-01-29"
  })
}
