// This runs in the page. It reads how each name and hairline is painted, from the styles that the
// browser has worked out, and never from the classes that are meant to cause them.
export function readInk() {
  const all = (selector, within = document) => [...within.querySelectorAll(selector)];
  const brush = new OffscreenCanvas(1, 1).getContext("2d", { willReadFrequently: true });

  function channels(color) {
    brush.clearRect(0, 0, 1, 1);
    brush.fillStyle = color === "none" ? "transparent" : color;
    brush.fillRect(0, 0, 1, 1);
    return [...brush.getImageData(0, 0, 1, 1).data].map((byte) => byte / 255);
  }

  // Luminance and contrast are as WCAG defines them.
  function luminance(color) {
    const [r, g, b] = color.map((c) => (c <= 0.04045 ? c / 12.92 : ((c + 0.055) / 1.055) ** 2.4));
    return 0.2126 * r + 0.7152 * g + 0.0722 * b;
  }

  const opacity = (node) => (node ? getComputedStyle(node).opacity * opacity(node.parentElement) : 1);

  function paperUnder(node) {
    if (!node) return [1, 1, 1];
    const color = channels(getComputedStyle(node).backgroundColor);
    return color[3] > 0 ? color : paperUnder(node.parentElement);
  }

  // `property` is "fill", "stroke" or "color". A strength runs from 0, unseen, to 1, full ink.
  function paint(node, property) {
    const style = getComputedStyle(node);
    const [r, g, b, alpha] = channels(style[property]);
    const isShown = node.checkVisibility({ visibilityProperty: true });
    const strength = isShown ? alpha * (style[`${property}Opacity`] ?? 1) * opacity(node) : 0;
    const paper = paperUnder(node);
    const seen = [r, g, b].map((c, i) => c * strength + paper[i] * (1 - strength));
    const ratio = (luminance(seen) + 0.05) / (luminance(paper) + 0.05);
    const hue = r - Math.max(g, b) > 0.15 ? "red" : b - Math.max(r, g) > 0.15 ? "blue" : "gray";
    return { strength, contrast: Math.max(ratio, 1 / ratio), hue };
  }

  function lettering(node, property) {
    const style = getComputedStyle(node);
    return {
      ...paint(node, property),
      label: node.textContent,
      size: parseFloat(style.fontSize),
      isBold: style.fontWeight >= 600,
      isItalic: style.fontStyle === "italic",
      isStruck: style.textDecorationLine.includes("line-through"),
    };
  }

  function stroke(line) {
    const style = getComputedStyle(line);
    const dash = parseFloat(style.strokeDasharray);
    return {
      ...paint(line, "stroke"),
      label: line.parentElement.ariaLabel,
      width: parseFloat(style.strokeWidth.replace("calc(", "")),
      pattern: Number.isNaN(dash) ? "solid" : dash <= 2 ? "dotted" : "dashed",
    };
  }

  // A ring is labeled with the names that it goes round.
  function ring(shape) {
    const outer = shape.getBoundingClientRect();
    const inside = all("#sheet .name").filter((name) => {
      const box = name.getBoundingClientRect();
      return outer.left <= box.left && box.right <= outer.right && outer.top <= box.top && box.bottom <= outer.bottom;
    });
    const label = inside.map((name) => name.textContent).join();
    return { ...stroke(shape), label, isFilled: paint(shape, "fill").strength > 0 };
  }

  const isPainted = (node) => ["fill", "stroke"].some((how) => paint(node, how).strength > 0);
  return {
    names: all("#sheet .name").map((node) => lettering(node, "fill")),
    captions: all("#sheet .caption").map((node) => lettering(node, "fill")),
    lines: all("#sheet line").map(stroke).filter((line) => line.strength > 0),
    rings: all("#sheet rect").filter(isPainted).map(ring),
    // A filter paints the clearings, whatever their fill. crossings.mjs checks that they're blank.
    otherShapes: all("#sheet :not(g, text, line, filter, filter *, .clearings use)").filter(isPainted).length,
    margin: all("aside :is(.headline, .area-name, .part, s)").map((node) => lettering(node, "color")),
    legend: all(".legend > *").map((node) => lettering(node, "color")),
  };
}

// This runs in the page too. It lists the words of the sheet and the margin, apart from buttons,
// that are hidden, cut off or too small to read, where the browser has laid them out.
export async function findLostWords() {
  const hasWords = (node) => [...node.childNodes].some((it) => it instanceof Text && it.data.trim());
  const nodes = [...document.querySelectorAll("#sheet text, aside :not(button)")].filter(hasWords);
  if (nodes.length === 0) throw new Error("Nothing is drawn.");
  const entries = await new Promise((measured) => {
    const observer = new IntersectionObserver(measured, { root: document.querySelector(".page") });
    for (const node of nodes) observer.observe(node);
  });

  const isLegible = ({ target, intersectionRatio, intersectionRect }) =>
    target.checkVisibility({ visibilityProperty: true, opacityProperty: true }) &&
    intersectionRatio > 0.99 &&
    intersectionRect.height >= 7;
  return entries.filter((entry) => !isLegible(entry)).map((entry) => entry.target.textContent);
}
