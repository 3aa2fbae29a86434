// This runs in the page. It presses each button, box, name or hairline, and lets the page settle.
export async function press(labels) {
  for (const label of labels) {
    const controls = [...document.querySelectorAll("button, [role=button], label")];
    const control = controls.find((node) => (node.ariaLabel ?? node.textContent) === label);
    if (!control) throw new Error(`Nothing is labeled "${label}".`);
    if (control instanceof HTMLElement) control.click();
    else control.dispatchEvent(new KeyboardEvent("keydown", { key: "Enter", bubbles: true }));
    await new Promise((drawn) => requestAnimationFrame(() => requestAnimationFrame(drawn)));
  }

  for (const animation of document.getAnimations()) animation.finish();
}
