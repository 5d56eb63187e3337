// Tests the program as a whole. The examples for each rule are in end_to_end/, by subject.
import server/scenarios { start_command }
import ./end_to_end/setup { two_floors }
import ./model
import ./schedule_model { Week }

test "a reader that goes away ends the tool with 141" with scenarios {
  two_floors.on_machine(() => {
    process = start_command("map rooms valves")
    process.close_output()
    expect process.wait_for_exit(1m) == 141
  })
}

test "a map and a plan match the model's" (hotel: model.Hotel) with scenarios {
  set_time_limit(480s)
  model.check(main, hotel)
}

test "a map and a plan match the model's when few tags cross" (hotel: model.Hotel) with scenarios {
  set_time_limit(480s)
  model.check(main, hotel.mostly_sound())
}

test "a schedule matches the model's" (hotel: model.Hotel, week: Week) with scenarios {
  set_time_limit(480s)
  schedule_model.check(main, hotel.mostly_sound(), week)
}
