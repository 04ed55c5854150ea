# Nobody Falls Off the Page

`yearbook` arranges portraits on a yearbook's pages, without ever leaving a student out. SPEC.md has the brief.
