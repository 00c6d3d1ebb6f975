// Each playground's colors and weather.
import ./playgrounds { Place }

pub type Weather = clear | leaves | snow | fireflies

pub data Theme {
  sky: Text,
  horizon: Text,
  sun: Text,
  far_hills: Text,
  near_hills: Text,
  ground: Text,
  soil: Text,
  bark: Text,
  // From the darkest to the lightest.
  leaves: [Text; 3],
  // Without a frame, the swing hangs from a tree.
  frame: Text? = none,
  rope: Text = "#5d4a3a",
  weather: Weather = :clear,
}

pub fn theme_of(place: Place) -> Theme {
  match place {
    :garden => Theme {
      sky: "#7ec4ea",
      horizon: "#e6f5ee",
      sun: "#fff3b8",
      far_hills: "#b5dcc4",
      near_hills: "#96cc98",
      ground: "#7dbb5e",
      soil: "#c9a66b",
      bark: "#7a5236",
      leaves: ["#3d8347", "#549f4e", "#74b95a"],
      frame: "#b9814c",
    }
    :school => Theme {
      sky: "#6fb3e8",
      horizon: "#f1f3e4",
      sun: "#fffbd6",
      far_hills: "#c2d8dc",
      near_hills: "#a5cbb0",
      ground: "#a9aeb4",
      soil: "#d98d6f",
      bark: "#6d4c3d",
      leaves: ["#de8aa8", "#f0a9c0", "#fbcfdc"],
      frame: "#2f7fb5",
      weather: :leaves,
    }
    :green => Theme {
      sky: "#86c5dc",
      horizon: "#fdf2c8",
      sun: "#ffe890",
      far_hills: "#c6dba8",
      near_hills: "#a6cb7c",
      ground: "#86b84c",
      soil: "#c2a05f",
      bark: "#6f4b2e",
      leaves: ["#3f7236", "#5a9140", "#82b04c"],
      frame: "#2d6a5a",
    }
    :seaside => Theme {
      sky: "#58bde6",
      horizon: "#dff7f7",
      sun: "#fffbe0",
      far_hills: "#a9d6d5",
      near_hills: "#8fc4b8",
      ground: "#f2dca6",
      soil: "#dfc182",
      bark: "#94694a",
      leaves: ["#25775f", "#37936f", "#5bb083"],
      frame: "#e8604f",
    }
    :orchard => Theme {
      sky: "#eeb27e",
      horizon: "#fdeec5",
      sun: "#fff6d8",
      far_hills: "#e8c295",
      near_hills: "#d6a56b",
      ground: "#ad9a48",
      soil: "#8f6b3a",
      bark: "#5f3d28",
      leaves: ["#a8421f", "#cf6527", "#eb9638"],
      weather: :leaves,
    }
    :river => Theme {
      sky: "#8a86c8",
      horizon: "#ffcfa8",
      sun: "#fff0c9",
      far_hills: "#c59bb4",
      near_hills: "#8f87a8",
      ground: "#5d8f63",
      soil: "#8c7654",
      bark: "#4d3a35",
      leaves: ["#2c5548", "#3d6f54", "#578c5f"],
    }
    :hill => Theme {
      sky: "#8fb0d4",
      horizon: "#f3e6e6",
      sun: "#fffaf0",
      far_hills: "#c6d2e6",
      near_hills: "#dde6f2",
      ground: "#f8fbff",
      soil: "#d5e0ef",
      bark: "#54433f",
      leaves: ["#8fb0bb", "#d3e4ec", "#ffffff"],
      weather: :snow,
    }
    :midnight => Theme {
      sky: "#141a44",
      horizon: "#4a4f94",
      sun: "#f6f1d0",
      far_hills: "#363d78",
      near_hills: "#283063",
      ground: "#23445a",
      soil: "#3a5a6e",
      bark: "#3b2f45",
      leaves: ["#14344a", "#1d4a5c", "#2a646e"],
      rope: "#d8c9a8",
      weather: :fireflies,
    }
  }
}
