// Whether the person has asked their device for less animation.
pub fn is_unwanted() -> Bool { Window.matches_media("(prefers-reduced-motion: reduce)") }
