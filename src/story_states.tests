import ./page_helpers { states }

test "the home is shown as it was before the change" {
  events = "start house home\n01:00 lamp 20\n01:30 lux 7\n02:00 lamp off"
  expect states("", events) == """
    Hall     lamp   20                1h before
    Kitchen  spot   not yet reported
    House    house  home
    Hall     pir    not yet reported
    Hall     lux    7                 30m before
    Porch    bell   not yet reported
    """
}
