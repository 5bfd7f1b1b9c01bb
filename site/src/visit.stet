// One person's time on the page: the world, and all that they do to it.
import ./hand { Hand, Tool, Touch }
import ./scenes { Scene }
import ./sky { keeps_account }
import ./weather { WindSpeed }
import ./world { World }

// A touch on the picture, or a choice among the controls.
pub type Input = touch(Touch) | pick(Tool) | set_wind(WindSpeed) | show(Scene)

pub type Visit { pub readonly world: World, pub readonly hand: Hand }

pub fn Visit.new() -> Visit {
  Visit { world: World(Scene.summit.landscape()), hand: Hand() }
}

pub fn Visit.advance(edit self, seconds: F64) {
  claim keeps_account(old @world.weather.sky, @world.weather.sky)

  @hand.hold(seconds, edit @world)
  @world.advance(seconds)
}

pub fn Visit.obey_all(edit self, inputs: [Input]) {
  claim keeps_account(old @world.weather.sky, @world.weather.sky)

  for input in inputs { @obey(input) }
}

fn Visit.obey(edit self, input: Input) {
  claim keeps_account(old @world.weather.sky, @world.weather.sky)

  match input {
    :touch(touch) => @hand.follow(touch, edit @world)
    :pick(tool) => @hand.pick(tool)
    :set_wind(wind) => @world.weather.wind = wind
    :show(scene) => {
      // A drag remembers the range that it began on, and would bring that back.
      @hand.follow(:lift, edit @world)
      @world.weather.change_to(scene.landscape())
    }
  }
}
