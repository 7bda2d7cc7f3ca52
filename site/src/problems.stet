// Stet's own status messages, such as that a save has failed, with the page's curly apostrophes.
import notices { Notices }

pub view Problems() {
  <Notices status class="problems">
    view show(notice) {
      <p>{notice.text.replace("'", "’")}<notices.Buttons notice={notice}/></p>
    }
  </Notices>
}
