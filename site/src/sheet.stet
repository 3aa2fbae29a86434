// Puts the diagram together, with nothing but names, hairlines and white space.
import ./diagram { sheet_height, sheet_width }
import ./frame { Frame }
import ./hairlines { Hairlines, UnfinishedLink }
import ./names { Names, Rings }
import ./pointer { PointerArea }
import ./tools

pub view Sheet() {
  <PointerArea class="desk" style.--zoom="{frame.zoom.scale}">
    <Frame>
      <svg
        id="sheet"
        viewBox="0 0 {sheet_width} {sheet_height}"
        role="group"
        aria-label="Diagram"
        class="with-{tools.tool.name}"
      >
        <UnfinishedLink/>
        <Rings/>
        <Hairlines><Names/></Hairlines>
      </svg>
    </Frame>
  </PointerArea>
}
