// These run in the page. They find a hairline's ink in a picture of the sheet that has nothing else.

// The letters go too, since their own ink could cover a hairline's.
export function showOnlyHairline(label) {
  document.querySelector("#sheet").style.fillOpacity = 0;
  for (const hairline of document.querySelectorAll(".hairline")) {
    hairline.style.visibility = hairline.ariaLabel === label ? "visible" : "hidden";
  }
}

// Of all the words on the sheet, `met` are those in the hairline's way and `crossed` are those
// that aren't on blank paper. `gaps` counts the points along it, away from those, that have no ink.
export async function traceHairline(label, png) {
  const bitmap = await createImageBitmap(new Blob([Uint8Array.from(atob(png), (c) => c.charCodeAt(0))]));
  const brush = new OffscreenCanvas(bitmap.width, bitmap.height).getContext("2d");
  brush.drawImage(bitmap, 0, 0);
  const shown = brush.getImageData(0, 0, bitmap.width, bitmap.height);
  const paper = shown.data[0];

  function hasInk({ left, right, top, bottom }) {
    for (let y = Math.ceil(top); y < Math.floor(bottom); y++) {
      for (let x = Math.ceil(left); x < Math.floor(right); x++) {
        const red = 4 * (y * shown.width + x);
        if (Math.abs(shown.data[red] - paper) > 1) return true;
      }
    }
    return false;
  }

  const words = [...document.querySelectorAll("#sheet [role=button] text")]
    .map((node) => ({ text: node.textContent, box: node.getBoundingClientRect() }));

  const line = document.querySelector(`[aria-label="${label}"] .ink`);
  const toScreen = line.getScreenCTM();
  const points = Array.from({ length: line.getTotalLength() }, (_, at) =>
    line.getPointAtLength(at).matrixTransform(toScreen));
  const isNear = ({ x, y }, box, reach) =>
    Math.max(box.left - x, x - box.right, box.top - y, y - box.bottom) <= reach;

  return {
    met: words.filter(({ box }) => points.some((point) => isNear(point, box, 0))).map(({ text }) => text),
    crossed: words.filter(({ box }) => hasInk(box)).map(({ text }) => text),
    gaps: points
      .filter((point) => !words.some(({ box }) => isNear(point, box, 2)))
      .filter(({ x, y }) => !hasInk({ left: x - 2, right: x + 2, top: y - 2, bottom: y + 2 })).length,
  };
}
