// The latest message has a line of its own under the map, so that it covers nothing.
import icons { Icon }
import ../state/brush
import ../state/messages

pub view MessageLine() {
  <div class="message-line">
    <div role="status">
      if messages.latest is some(message) {
        <div class="message" key={message.number} data-kind={message.kind.name}>
          <p>{message.text}</p>
          <button class="ghost icon small" aria-label="Dismiss" on.click={messages.dismiss()}>
            <Icon name={icons.x}/>
          </button>
        </div>
      }
    </div>
    if messages.latest is none { <p class="hint muted">{hint(brush.tool)}</p> }
  </div>
}

table hint(tool: brush.Tool) -> Str {
  :plant(_)       => "Drag across open land to plant it. Each cell is a hectare, about 100 m across."
  :move           => "Drag across planted cells to move them to the chosen season. They keep their mixes."
  :clear          => "Drag across planted cells to clear them."
  :mark(:farm)    => "Drag across open land to mark it as a farm. That clears anything planted there."
  :mark(:grazing) => "Drag across open land to mark it for grazing. That clears anything planted there."
  :unmark         => "Drag across marked cells to return them to open land."
  :look           => "Zoom in, and drag to move the map."
}
