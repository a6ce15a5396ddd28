// How the light changes as the sun goes down behind the window.
import ./tint { Color }

// Minutes after six in the evening.
pub type Minute = Int where 0 <= it <= last_minute
pub const last_minute = 120
pub const best_minute: Minute = 80

// `blaze` is how strongly the sun shines through, `ambient` is how well the nave can be seen, and
// `height` falls from 1 to 0 as the sun sinks.
pub data Daylight { sky: Color, blaze: F64, ambient: F64, height: F64 }
pub Daylight is vector

// These are forty minutes apart: afternoon, gold, sunset and dusk.
const stages = [
  Daylight {
    sky: Color { red: 226.0, green: 232.0, blue: 240.0 },
    blaze: 0.08,
    ambient: 1.0,
    height: 1.0,
  },
  Daylight {
    sky: Color { red: 255.0, green: 244.0, blue: 220.0 },
    blaze: 0.55,
    ambient: 0.8,
    height: 0.67,
  },
  Daylight {
    sky: Color { red: 255.0, green: 224.0, blue: 198.0 },
    blaze: 1.0,
    ambient: 0.55,
    height: 0.33,
  },
  Daylight {
    sky: Color { red: 128.0, green: 104.0, blue: 176.0 },
    blaze: 0.0,
    ambient: 0.22,
    height: 0.0,
  },
]

pub fn daylight_at(minute: Minute) -> Daylight {
  stage = min(minute / 40, 2)
  stages[stage] + (stages[stage + 1] - stages[stage]) * (F64(minute - stage * 40) / 40.0)
}

pub fn clock_time(minute: Minute) -> Text { "{6 + minute / 60}:{(minute % 60).zero_pad(2)} pm" }

expect [clock_time(0), clock_time(65), clock_time(120)] == ["6:00 pm", "7:05 pm", "8:00 pm"]

test "the sun is at its brightest at the minute where the sunset pauses" (minute: Minute) {
  expect 0.0 <= daylight_at(minute).blaze <= daylight_at(best_minute).blaze
}
