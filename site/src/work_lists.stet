// What's left to do on some fences.
import ../../src/status { FenceStatus }
import ./break_list { OpenBreaks }
import ./claim_lists { Claims, ToClaim }
import ./notice_list { RanOut }

pub view WorkLists(fences: List<FenceStatus>) {
  <RanOut fences={fences}/>
  <div class="columns work">
    <ToClaim fences={fences}/>
    <Claims fences={fences}/>
    <OpenBreaks fences={fences}/>
  </div>
}
