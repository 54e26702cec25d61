// Puts the papers and their keys in order.
import ./exam { Exam }
import ./key
import ./paper { Paper }
import ./search { Versions }

// Whether the pages are each version's paper and then each version's key, or just one of those.
pub spec fn is_printout(pages: [Text], of_exam: Exam, with_papers: Bool, with_keys: Bool) -> Bool {
  opaque

  any questions: List<Versions>, papers: List<Paper> {
    of_exam.has_drawn(questions)
      and are_pages(pages, papers, of_exam, with_papers, with_keys)
      and papers.size == of_exam.versions
      and every at, one in papers { one.is_version_of(questions, at + 1) }
  }
}

spec fn are_pages(
  pages: [Text],
  papers: [Paper],
  of_exam: Exam,
  with_papers: Bool,
  with_keys: Bool,
) -> Bool {
  first_key = if with_papers { papers.size } else { 0 }
  pages.size == first_key + (if with_keys { papers.size } else { 0 }) and every at, one in papers {
    if with_papers { one.is_printed_on(pages[at], of_exam) }
      and if with_keys { key.is_printed_on(pages[first_key + at], one, of_exam) }
  }
}

pub fn pages(
  of_exam: Exam,
  take questions: List<Versions>,
  with_papers: Bool,
  with_keys: Bool,
) -> List<Text> {
  proved require of_exam.has_drawn(questions)
  claim is_printout(result, of_exam, with_papers, with_keys)

  papers = paper.collate(questions, of_exam.versions)
  var texts = List<Text>()
  if with_papers { texts.append(papers.map(one => one.text(of_exam))) }
  if with_keys { texts.append(papers.map(one => key.text(one, of_exam))) }
  texts
}
