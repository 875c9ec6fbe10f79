// A list that isn't a table, a page at a time, since drawing thousands of rows freezes the browser.
import extra/data_table/pagination { Pagination }

// `page` draws the items that are showing. A list that fits on one page gets no buttons.
pub view Paged<T: Owned + Copy>(items: [T], label: Str, page_size: Int = 10, page: view([T])) {
  var chosen = 1
  live page_count = max(1, items.size.ceil_div(page_size))
  live number = min(@chosen, @page_count)  // The list may have shrunk since they chose.
  live start = (@number - 1) * page_size
  live end = min(@start + page_size, items.size)

  if @page_count > 1 {
    <div class="heading pager">
      <span class="muted">
        "{label} {(@start + 1).with_commas()}–{@end.with_commas()} of {items.size.with_commas()}"
      </span>
      <Pagination
        page={@number}
        page_count={@page_count}
        label={label}
        on.change={@chosen = value}
      />
    </div>
  }
  page(items[@start..@end])
}
