// Counts the pixels at which a screenshot differs from a reference picture, and stops at about a
// thousand. The reference is drawn `zoom` times its size, with its middle at `middle`. screens.py
// runs this in a blank tab.
async (screenshot, reference, middle, zoom, reach, [flipX, flipY]) => {
  const load = async (address) => {
    const image = new Image()
    image.src = address
    await image.decode()
    return image
  }

  const [shot, wanted] = [await load(screenshot), await load(reference)]
  const { width, height } = shot
  const pen = new OffscreenCanvas(width, height).getContext("2d", { willReadFrequently: true })
  pen.drawImage(shot, 0, 0)
  const a = pen.getImageData(0, 0, width, height).data

  // A reference that has no paper gets the color of the screenshot's corner.
  const corner = 4 * (8 * width + 8)
  pen.fillStyle = `rgb(${a[corner]} ${a[corner + 1]} ${a[corner + 2]})`
  pen.fillRect(0, 0, width, height)
  pen.setTransform(zoom * flipX, 0, 0, zoom * flipY, ...middle)
  pen.drawImage(wanted, -wanted.width / 2, -wanted.height / 2)
  const b = pen.getImageData(0, 0, width, height).data

  // Layout rounds to whole pixels, so an edge may be a little out. A level is right if it's between
  // the lowest and the highest that the other picture has within `reach`.
  const slack = 24
  const isExplained = (level, other, at) => {
    let [low, high] = [other[at], other[at]]
    for (let y = -reach; y <= reach && Math.abs(level - other[at]) > slack; y++) {
      for (let x = -reach; x <= reach; x++) {
        const nearby = other[at + 4 * (y * width + x)]
        ;[low, high] = [Math.min(low, nearby), Math.max(high, nearby)]
      }
    }
    return low - slack <= level && level <= high + slack
  }

  let wrong = 0
  for (let y = 2 * reach; y < height - 2 * reach && wrong < 1000; y++) {
    for (let x = 2 * reach; x < width - 2 * reach; x++) {
      const levels = [0, 1, 2].map((channel) => 4 * (y * width + x) + channel)
      if (!levels.every((at) => isExplained(a[at], b, at) && isExplained(b[at], a, at))) wrong++
    }
  }
  return wrong
}
