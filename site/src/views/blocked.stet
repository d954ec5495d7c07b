// What's shown in place of the results while the sheet has none.
import ../rules/reading { Obstacle }
import ../rules/wording { advice, notice_heading }
import ../workbook

const max_listed = 6

pub view Blocked(obstacle: Obstacle) {
  live items = advice(workbook.current, obstacle)
  live is_extract = workbook.current.is_extract()

  <section class="panel blocked" role="status">
    <h2>{notice_heading(workbook.current, obstacle)}</h2>
    <ul>
      for index, item in @items[..min(@items.size, max_listed)] key index { <li>{item}</li> }
      if @items.size > max_listed {
        <li>
          "{@items.size - max_listed} more" if @is_extract { "." } else { ", marked in the table." }
        </li>
      }
    </ul>
    if @is_extract and obstacle is :bad_cells(_) | :people_missing {
      <p class="caption">"To mend a region’s counts, choose it as Region A or Region B."</p>
    }
    if obstacle is :misfit(_) | :unclear_reference(_) | :empty_reference | :people_missing {
      <div><button on.click={workbook.choose(:average)}>"Use the average age mix"</button></div>
    }
  </section>
}
