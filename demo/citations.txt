Doe v. Acme Corp., No. 94 Civ. 1234 (JSR), 1995 WL 12345, at *2 (S.D.N.Y. Jan. 9, 1995)
D. Mass. Civ. A. No. 90-0511
N.D. Cal. C-98-77
