// The views that show a story's title and its translation. Each swaps the odd gaps that could run
// two words together, as Story.pages does for the text, so a screen passes them what was saved.
import extra/diff_view
import extra/prose_diff
import ../../share/spacing { in_lines, on_one_line }
import ../../share/story { Story }
import ./covers { Cover }

pub view TitleText(title: Str) { {on_one_line(title)} }

pub view TitleLink(title: Str, ...a) {
  <a class="local" translate="no" ...><TitleText title={title}/></a>
}

pub view TabTitle(title: Str) { <title>{on_one_line(title)}</title> }

// This is for a sentence that isn't markup, such as a dialog's question.
pub fn quoted_title(story: Story) -> Text { "“{on_one_line(story.title)}”" }

// `byline` goes under the title, and `children` beside it.
pub view StoryHeading(story: Story, byline: view(), children: view()) {
  <header class="book-heading">
    <Cover picture={story.picture}/>
    <hgroup>
      <h1 class="local" translate="no"><TitleText title={story.title}/></h1>
      <p>byline()</p>
    </hgroup>
    children()
  </header>
}

pub view Translation(text: Str) {
  if not text.is_blank() {
    <section class="stack">
      <h2>"Translation"</h2><p class="translation">{in_lines(text)}</p>
    </section>
  }
}

pub view StoryChanges(before: Story, after: Story) {
  <diff_view.Prose class="local" before={paragraphs(before)} after={paragraphs(after)}/>
}

fn paragraphs(story: Story) -> List<prose_diff.Paragraph> {
  parts = [on_one_line(story.title), in_lines(story.text), in_lines(story.translation)]
  prose_diff.from_text(parts.join("\n"))
}
