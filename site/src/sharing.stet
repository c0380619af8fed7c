// Links to climbs. The whole climb is in a link's fragment, which no server is sent.
import browser
import router
import ./game
import ./packing
import ./recording { Recording }

// Whether the title is showing in place of a link's climb.
pub var is_link_damaged = false

task open_link {
  restart on router.fragment()

  @is_link_damaged = false
  if router.fragment().is_empty() {
    // The browser's Back button leads here.
    if game.is_showing_shared { game.show_title() }
    return
  }

  // A pause keeps any best, just as stepping off does.
  game.pause()
  if packing.unpack(router.fragment()) is some(recording) {
    game.show_shared(recording)
    await until not game.is_showing_shared
  } else {
    game.show_title()
    @is_link_damaged = true
    await until game.phase != :title
  }

  // Otherwise a reload would come back to the link, and opening it again would do nothing.
  router.replace("/")
}

type Copying = untried | copied | refused(address: Text) | too_long

// `children` go beside the button.
pub view CopyLink(recording: Recording, children: view()) {
  var copying = Copying.untried

  action copy_link() {
    skip if running

    if packing.pack(recording) is some(packed) {
      address = "{window.origin}/#{packed}"
      @copying = if await Clipboard.write(address) { :copied } else { :refused(address) }
    } else {
      @copying = :too_long
    }

    // On a phone, the button may be at the very foot of the screen.
    Window.scroll_into_view("sharing")
  }

  <div class="sharing" id="sharing">
    <div class="row">
      children()
      <button on.click={copy_link()}>"Copy link"</button>
    </div>
    <p role="status">
      match @copying {
        :untried => {}
        :copied => "Link copied."
        :refused(_) => "The browser wouldn't copy the link, so here it is."
        :too_long => "This climb is too long for a link."
      }
    </p>
    if @copying is :refused(address) {
      <textarea
        aria-label="Link"
        readonly
        autofocus
        value={address}
        on.mount={element.select()}
      ></textarea>
    }
  </div>
}
