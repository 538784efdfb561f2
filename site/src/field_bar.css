.field-bar { display: flex; flex-wrap: wrap; align-items: center; gap: .4rem .6rem; margin-block: -.25rem }
select { flex: 1 1 9rem; width: 9rem; max-width: 22rem; font-weight: 600; text-overflow: ellipsis }
.manage { display: flex; flex-wrap: wrap; align-items: center; gap: .25rem; margin-inline-start: auto }
.back { max-width: 100% }
.back span { overflow: hidden; text-overflow: ellipsis }
