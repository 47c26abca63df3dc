// The pens and papers. Each ink has a bright shade for dark paper, and a deep one for light.
import json { Json }

pub table Paper | label: Str | color: Literal {
  midnight      | "Midnight" | "#12172b"
  cream         | "Cream"    | "#fbf6ea"
}

pub table Ink | label: Str | bright: Literal | deep: Literal {
  rose        | "Rose"     | "#ff7aa8"       | "#cf2465"
  coral       | "Coral"    | "#ff9466"       | "#d9481c"
  gold        | "Gold"     | "#ffd166"       | "#a87400"
  lime        | "Lime"     | "#b4e86e"       | "#4a8a16"
  lagoon      | "Lagoon"   | "#4fe0cb"       | "#00897f"
  sky         | "Sky"      | "#6cb4ff"       | "#1c62cf"
  violet      | "Violet"   | "#bb9bff"       | "#7239c9"
  silver      | "Silver"   | "#eef1fa"       | "#4b5068"
}

pub fn Ink.on(self, paper: Paper) -> Literal {
  match paper {
    :midnight => @bright
    :cream => @deep
  }
}

pub table Nib | label: Str | width: F64 {
  fine        | "Fine"     | 0.8
  regular     | "Regular"  | 1.4
  bold        | "Bold"     | 2.6
}

pub data Pen is Json { ink: Ink, nib: Nib = :regular }

// The ink is a little sheer, so that it builds up where it crosses itself.
pub const ink_opacity = 0.8
