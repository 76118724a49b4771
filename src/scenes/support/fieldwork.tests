// A study that takes generated actions, beside a plain list of who answered what.
import /src/samples { bus_and_train, travel, travel_with, vouched }
import ./harness { restart }
import ./respondent { Respondent }
import ./study { new_study, Study }

// Each respondent takes the bus or the train. An edition may or may not tell those apart.
pub type Vehicle = bus | train
pub type Action = publish(is_split: Bool) | begin(Vehicle) | finish(respondent: u8) | crash
pub type Actions = List<Action> where it.size <= 16
pub data Rider { respondent: Respondent, edition: Int, vehicle: Vehicle, is_finished: Bool = false }

fn transit_form(was_split: Bool, is_split: Bool) -> Text {
  match (was_split, is_split) {
    (false, false) => travel
    (false, true) => vouched(travel_with(bus_and_train))
    (true, true) => travel_with(bus_and_train.replace(`, "was": ["transit"]`, ""))
    (true, false) =>
      vouched(travel.replace(`"Bus or train"`, `"Bus or train", "was": ["bus", "train"]`))
  }
}

// A study of `travel`, with a plain list of who answered what.
pub data Fieldwork { study: Study, splits: List<Bool> = [false], riders: List<Rider> = [] }

pub fn Fieldwork.new(actions: [Action]) -> Fieldwork {
  var work = Fieldwork { study: new_study() }
  expect work.study.publish(travel).status() == 201
  for action in actions { work.apply(action) }

  work
}

pub fn Fieldwork.apply(edit self, action: Action) {
  was_split = @splits[@splits.size - 1]
  match action {
    :publish(is_split) => {
      expect @study.publish(transit_form(was_split, is_split)).status() == 201
      @splits.push(is_split)
    }
    :begin(vehicle) => {
      respondent = @study.begin()
      mode = if was_split { vehicle.name } else { "transit" }
      expect respondent.choose("mode", mode).status() == 200
      @riders.push(Rider { respondent, edition: @splits.size, vehicle })
    }
    // They may have finished already.
    :finish(pick) => if not @riders.is_empty() {
      edit rider = @riders[Int(pick) % @riders.size]
      expect rider.respondent.choose("happy", "yes").int_at("edition") == rider.edition
      rider.is_finished = true
    }
    :crash => restart()
  }
}
