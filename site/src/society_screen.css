.kind { display: flex; align-items: center; gap: .6rem; --bloom-size: 1.9rem }
.kind, .wanted { white-space: normal }
