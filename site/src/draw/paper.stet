// Mounts a print on paper, with its title and caption, to make a file.
import browser
import ./plate

const margin = 64
const width = plate.width + 2 * margin
const height = plate.height + margin + 200

pub fn to_png(pixels: [u32], title: Str, caption: Str) -> File {
  sheet = OffscreenCanvas(width, height)

  // This keeps the sheet off the GPU, which may be lost meanwhile.
  pen = sheet.get_context("2d", will_read_frequently: true)
    else panic("a new canvas has no other context")
  pen.fill_style = "#f1e8d4"
  pen.fill_rect(0, 0, width, height)

  var bytes = List<u8>()
  for pixel in pixels { bytes.put_le32(pixel) }
  pen.put_image_data(ImageData(Uint8ClampedArray(bytes), plate.width), margin, margin)

  pen.fill_style = "#2b2440"
  pen.text_align = :center
  pen.font = "italic 72px Georgia, serif"
  pen.fill_text(title, width / 2, height - 104, max_width: plate.width)
  pen.font = "30px Georgia, serif"
  pen.fill_text(caption, width / 2, height - 50)

  File([await sheet.convert_to_blob(type: "image/png")], "sky-flowers.png", type: "image/png")
}
