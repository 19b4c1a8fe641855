// What's left to do on some fences.
import ../../src/status { FenceStatus }
import ./break_list { OpenBreaks }
import ./claim_lists { Claims, ToClaim }

pub view WorkLists(fences: List<FenceStatus>) {
  <div class="columns work">
    <ToClaim fences={fences}/>
    <Claims fences={fences}/>
    <OpenBreaks fences={fences}/>
  </div>
}
