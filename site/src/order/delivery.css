.cut-off { gap: .6rem; max-width: none }
.cut-off .row { align-items: end; --gap: .5rem }
.cut-off input { width: 4rem }
