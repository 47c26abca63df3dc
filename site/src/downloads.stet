// Gives a sheet to the person as a file.
import browser
import widgets/toasts
import ./painter
import ./picture { Print }
import ./resolution { pixels_per_mm }

// How many pixels square a Free sheet's PNG is.
const free_size = 2400

pub fn download_svg(print: Print) {
  Files.download(File([picture.svg(print)], "lace.svg", type: "image/svg+xml"))
}

pub fn download_png(print: Print) {
  bytes = await full_size_png(print)
    else return toasts.show("This browser couldn't make the PNG. Try the SVG.", kind: :error)
  Files.download(Files.from_bytes("lace.png", "image/png", bytes))
}

fn full_size_png(print: Print) -> List<u8>? {
  placement = print.placement else return await painter.png(print, free_size)
  resolution.marked(try await painter.png_at_scale(print, pixels_per_mm / placement.units_per_mm))
}
